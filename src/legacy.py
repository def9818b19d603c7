"""The Python side of legacy.stet. It only converts values to and from the old module's.

Stet panics at an answer that doesn't fit its type, but reports an exception, so raise one first.
"""

import operator

import godown
from stet import Action, Band, OldCharge, Span, Tariff, TotalTooLarge


def shillings(amount):
    """Refuses what Shillings can't hold, which would otherwise arrive as a different number."""
    cents = amount * 100
    if abs(cents) >= 2**63:
        raise TotalTooLarge()
    if cents != int(cents):
        raise ValueError(f"{amount} isn't a whole number of cents")
    return amount


def integer(number):
    if abs(operator.index(number)) >= 2**63:
        raise ValueError(f"{number} is too large")
    return number


def text(name):
    """Refuses anything but a string that can be written as UTF-8."""
    return name.encode().decode()


def tariffs():
    return {
        text(grade): Tariff(
            free_days=integer(godown.FREE_DAYS),
            grace_days=integer(godown.GRACE_DAYS),
            bands=[
                Band(from_age=integer(age), rate=shillings(rate))
                for age, rate in godown.scale(grade)
            ],
        )
        for grade in godown.RATES
    }


def old_charge(charge, period):
    is_in_period = period.start <= charge.first_day <= charge.last_day < period.end
    if not (is_in_period and charge.sacks >= 1 and charge.rate > 0):
        raise ValueError(f"{charge} is impossible")
    return OldCharge(
        party=text(charge.party),
        span=Span(start=integer(charge.first_day), end=integer(charge.last_day) + 1),
        sacks=integer(charge.sacks),
        rate=shillings(charge.rate),
        amount=shillings(charge.amount),
    )


def bill(lot, period):
    # The old module knows nothing of divisions, so a part's movements count as the whole lot's.
    old_lot = godown.Lot(
        producer=lot.receipt.producer,
        grade=lot.grade,
        sacks=lot.receipt.sacks,
        received=lot.receipt.day,
        sales=[(m.day, m.action.buyer) for m in lot.movements if isinstance(m.action, Action.sell)],
        collections=[(m.day, m.sacks) for m in lot.movements if m.action == Action.collect],
    )
    charges = godown.bill(old_lot, period.start, period.end - 1)
    return [old_charge(charge, period) for charge in charges]
