"""The godown's (warehouse's) original rent module: its rate card, and its billing by whole lots.

Money is in Kenya shillings. Dates are serial day numbers, as in a spreadsheet.
"""

from collections import namedtuple
from decimal import Decimal

FREE_DAYS = 7  # No rent is due for a lot's first days in the godown.
GRACE_DAYS = 14  # Rent passes to the buyer this many days after the auction.

# The rent for one sack for one day, from each age in days. Leaf is bulkier than dust.
_LEAF = [(0, "1.20"), (30, "1.80"), (60, "2.70"), (90, "4.00")]
_DUST = [(0, "1.00"), (30, "1.50"), (60, "2.25"), (90, "3.40")]
_SECONDARY = [(0, "0.80"), (45, "1.25"), (90, "2.00")]

RATES = {
    "BP1": _LEAF,
    "PF1": _LEAF,
    "PD": _DUST,
    "D1": _DUST,
    "FNGS": _SECONDARY,
    "BMF": _SECONDARY,
}

# sales is a list of (day, buyer), and collections is a list of (day, sacks).
Lot = namedtuple("Lot", "producer grade sacks received sales collections")
Charge = namedtuple("Charge", "party first_day last_day sacks rate amount")


def scale(grade):
    """Returns a grade's rates as (age, rate) pairs, youngest first."""
    return [(age, Decimal(rate)) for age, rate in RATES[grade]]


def _day_emptied(lot):
    """Returns the day on which the lot's last sack left, or None if some are still here."""
    remaining = lot.sacks
    for day, sacks in sorted(lot.collections):
        remaining -= sacks
        if remaining <= 0:
            return day
    return None


def _account(lot, party, opened, first_day, last_day):
    """Charges one party for the whole lot, climbing the scale from the day their account opened."""
    charges = []
    for age, rate in reversed(scale(lot.grade)):
        start = max(first_day, opened + age)
        if start <= last_day:
            amount = rate * lot.sacks * (last_day - start + 1)
            charges.insert(0, Charge(party, start, last_day, lot.sacks, rate, amount))
            last_day = start - 1
    return charges


def bill(lot, first_day, last_day):
    """Returns a lot's charges from first_day through last_day.

    The whole lot is charged until its last sack leaves: to the producer at first, and to its
    first buyer once the grace period is over.
    """
    first_day = max(first_day, lot.received + FREE_DAYS)
    emptied = _day_emptied(lot)
    if emptied is not None:
        last_day = min(last_day, emptied - 1)

    if not lot.sales:
        return _account(lot, lot.producer, lot.received, first_day, last_day)

    sold, buyer = min(lot.sales, key=lambda sale: sale[0])
    passes = sold + GRACE_DAYS
    before = _account(lot, lot.producer, lot.received, first_day, min(last_day, passes - 1))
    return before + _account(lot, buyer, sold, max(first_day, passes), last_day)
