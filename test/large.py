#!/usr/bin/env python3
"""Runs the built program on large ledgers, and checks that its reports and invoices agree on the totals."""

import os
import subprocess
from datetime import date, timedelta
from decimal import Decimal

START = date(2026, 1, 1)


def row(day, event, lot, sacks, owner, to="", grade=""):
    return f"{START + timedelta(day)},{event},{lot},{sacks},{owner},{to},{grade}\n"


def busy_year(lots):
    """Each lot is charged for 1,540 sack-days, as in examples/ledger.csv."""
    for n in range(lots):
        day, lot, part = n % 300, f"L{n}", f"L{n}-A"
        producer, buyer, next_buyer = f"Estate {n % 200}", f"Buyer {n % 70}", f"Blender {n % 30}"
        yield row(day, "receive", lot, 40, producer, grade="BP1")
        yield row(day + 14, "sell", lot, 40, producer, buyer)
        yield row(day + 34, "collect", lot, 20, buyer)
        yield row(day + 39, "divide", lot, 10, buyer, part)
        yield row(day + 39, "sell", part, 10, buyer, next_buyer)
        yield row(day + 49, "collect", lot, 10, buyer)
        yield row(day + 65, "collect", part, 10, next_buyer)


def sack_by_sack(sacks):
    """One lot, whose sack n is charged for 100 + n % 50 days."""
    yield row(0, "receive", "L", sacks, "Estate", grade="PD")
    for n in range(sacks):
        yield row(n % 90, "sell", "L", 1, "Estate", f"Buyer {n}")
        yield row(107 + n % 50, "collect", "L", 1, f"Buyer {n}")


def totals(command, title, options):
    """Returns the numbers on each line of a report that has this title."""
    report = subprocess.check_output([os.environ["PROGRAM"], command, "ledger.csv", *options], text=True)
    lines = [line.split() for line in report.splitlines() if line.startswith(title)]
    return [[Decimal(word.replace(",", "")) for word in words[1:]] for words in lines]


def write_ledger(rows):
    with open("ledger.csv", "w") as ledger:
        ledger.write("date,event,lot,sacks,owner,to,grade\n")
        ledger.writelines(rows)


def check_invoices(rows, expected):
    """Invoices half a year with rows missing, and then the whole year with all of them."""
    write_ledger(rows[: len(rows) // 3])
    due = totals("invoice", "Due", ["--book", "book", "--from", str(START), "--through", "2026-06-30"])
    write_ledger(rows)
    due += totals("invoice", "Due", ["--book", "book", "--through", "2026-12-31"])
    assert [sum(column) for column in zip(*due)] == expected
    assert totals("invoice", "Due", ["--book", "book", "--through", "2026-12-31"]) == []
    os.remove("book")


def check(rows, expected_sack_days, *options):
    write_ledger(rows)
    due = totals("statements", "Due", options)
    [[_, _, sack_days, rent, _, _]] = totals("compare", "Everyone", options)
    assert sack_days == expected_sack_days, (sack_days, expected_sack_days)
    assert [sum(column) for column in zip(*due)] == [sack_days, rent]
    return [sack_days, rent]


for rows, sack_days in [
    (list(busy_year(50_000)), 50_000 * 1540),
    (list(sack_by_sack(5_000)), sum(100 + n % 50 for n in range(5_000))),
]:
    check_invoices(rows, check(rows, sack_days, "--through", "2026-12-31"))

# A lot that's never collected, billed over the whole calendar.
charged_days = (date.max - START).days + 1 - 7
forgotten = [row(0, "receive", "L", 1_000_000, "Estate", grade="PD")]
check(forgotten, 1_000_000 * charged_days, "--from", "0000-01-01", "--through", "9999-12-31")
whole_calendar = ["--book", "book", "--from", "0000-01-01", "--through", "9999-12-31"]
assert totals("invoice", "Due", whole_calendar)[0][0] == 1_000_000 * charged_days
assert totals("invoice", "Due", ["--book", "book", "--through", "9999-12-31"]) == []
