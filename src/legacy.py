"""The Python side of legacy.stet. It only converts values to and from the old module's."""

import godown
from stet import Action, Band, OldCharge, Span, Tariff, TotalTooLarge


def shillings(amount):
    """Refuses what Shillings can't hold, which would otherwise arrive as a different number."""
    cents = amount * 100
    if abs(cents) >= 2**63:
        raise TotalTooLarge()
    if cents != int(cents):
        raise ValueError(f"{amount} isn't a whole number of cents")
    return amount


def tariffs():
    return {
        grade: Tariff(
            free_days=godown.FREE_DAYS,
            grace_days=godown.GRACE_DAYS,
            bands=[Band(from_age=age, rate=shillings(rate)) for age, rate in godown.scale(grade)],
        )
        for grade in godown.RATES
    }


def bill(lot, period):
    # The old module knows nothing of divisions, so a part's movements count as the whole lot's.
    old_lot = godown.Lot(
        producer=lot.receipt.producer,
        grade=lot.grade,
        sacks=lot.receipt.sacks,
        received=lot.receipt.day,
        sales=[(m.day, m.action.buyer) for m in lot.movements if isinstance(m.action, Action.sell)],
        collections=[(m.day, m.sacks) for m in lot.movements if m.action == Action.collect],
    )
    return [
        OldCharge(
            party=charge.party,
            span=Span(start=charge.first_day, end=charge.last_day + 1),
            sacks=charge.sacks,
            rate=shillings(charge.rate),
            amount=shillings(charge.amount),
        )
        for charge in godown.bill(old_lot, period.start, period.end - 1)
    ]
