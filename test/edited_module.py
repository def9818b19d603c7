#!/usr/bin/env python3
"""Builds the program around an edited old module, as an owner does after changing the rates.

A fake can't stand in here, since it can only give answers that fit the port's types.
"""

import shutil
import subprocess
from pathlib import Path

PROJECT = Path(__file__).resolve().parent.parent


def build_with(edit):
    for folder in ["src", "legacy"]:
        shutil.copytree(PROJECT / folder, folder, dirs_exist_ok=True)
    for file in ["package.stet", "requirements.txt"]:
        shutil.copy(PROJECT / file, file)
    with open("legacy/godown.py", "a") as module:
        module.write(edit)
    subprocess.run(["stet", "build", "src/main.stet", "--dev", "-o", "edited"], check=True)


def compare(producer="Farm"):
    Path("ledger.csv").write_text(
        f'date,event,lot,sacks,owner,to,grade\n2026-09-01,receive,K1,40,"{producer}",,BP1\n'
    )
    command = ["./edited", "compare", "ledger.csv", "--through", "2026-09-20"]
    return subprocess.run(command, capture_output=True, text=True)


def expect_failure(outcome):
    assert (outcome.returncode, outcome.stdout) == (3, ""), outcome
    assert outcome.stderr.startswith("tea-rent: the old module failed: "), outcome


# So that one build serves every case, the producer's name says how to change each charge.
build_with("""
_bill = bill

def bill(lot, *days):
    return [charge._replace(**eval(f"dict({lot.producer})")) for charge in _bill(lot, *days)]
""")
assert compare("sacks=40").returncode == 0
expect_failure(compare("rate=Decimal(0)"))

# Whichever part of an answer has the wrong type or range, it's the old module that failed.
for field in ["party", "first_day", "last_day", "sacks", "rate", "amount"]:
    for value in ["None", "0.125"]:
        expect_failure(compare(f"{field}={value}"))
for field in ["party", "first_day", "last_day", "sacks"]:
    expect_failure(compare(f"{field}=10**30"))
for change in ["sacks=0", "last_day=0", "first_day=-10**9", "party=chr(0xD800)"]:
    expect_failure(compare(change))

# A huge lot can make a sound module answer with this much money, so here the ledger is blamed.
assert compare("amount=10**30").returncode == 2

for edit in ["FREE_DAYS = 7.5", "GRACE_DAYS = -1", "RATES[1] = _LEAF"]:
    build_with(edit)
    expect_failure(compare())
