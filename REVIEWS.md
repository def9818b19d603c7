# Reviews

## 2027-01-08, at d77863b

### What was tried
- 600 generated books of six runs each, beside a new sack-by-sack model, on three builds with different rates, free days, grace and grades. Lots were added late, renumbered, stopped, mended and removed. Every charged sack-day in `statements` and `invoice` agreed, as did the new total in `compare`, the drafts, the numbers and a reprint from each book. These never gave one lot another's old number, which is bug 1.
- Odd ledgers: line endings, quotes, short and long rows, encodings, odd numbers and dates, invisible characters and circular divisions.
- The book reached through links and pipes, cut short or with a bit changed, six runs at once, a run killed at several moments, and closed output.
- 50,000 lots over twelve runs (at most 2.4 s and 545 MB a run), all of them stopped, 4,000 divisions in a chain, and one lot in 20,000 parts (19 s).

### Bugs

**1. An owner is charged twice when someone else's stopped lot has a number that theirs once had.** Farm's lot is mistyped as K110:

    date,event,lot,sacks,owner,to,grade
    2026-09-01,receive,K110,10,Farm,,BP1
    2026-09-30,collect,K110,10,Farm,,

1. Run `invoice l.csv --book b --from 2026-09-01 --through 2026-09-30`. Invoice 1 charges Farm 264.00.
2. Mend both rows to K101, and run `invoice l.csv --book b --through 2026-10-31`. It prints `Nothing to invoice.`
3. The real K110 arrives, for another owner, and a slip stops it. Add these rows, and run `invoice l.csv --book b --through 2026-11-30`.

       2026-11-10,receive,K110,5,Other,,PD
       2026-11-20,collect,K110,6,Other,,

The right answer is `Nothing to invoice.`, with the notice of the stop. That's what is printed without the two new rows, and by rule 6 the other lots are billed as if a stopped one weren't in the ledger. Farm has no part in the stopped lot, and has been invoiced for all of its sack-days. The program issues this:

    Invoice 2 for Farm, through 2026-11-30, in KES
    Lot   From        Through     Sacks  Sack-days  Rate  Amount  Basis
    K101  2026-09-08  2026-09-29     10        220  1.20  264.00  correction
    Due                                        220        264.00

Farm has now been invoiced 528.00, against a statement of 264.00, which breaks rule 1 too. Standard error names only Other's row. The 264.00 is credited once K110 is put right. NOTES.md says that a number in the ledger "is stopped or not as the ledger now has it", but not that another lot may then be charged twice.

It also happens if the mend and the stop come in one run, and with a division's mended number. Since a mend is now passed over, it can happen at any time until that owner's next invoice.

**2. An invisible direction mark in a name refuses the whole ledger (minor).** Receive `2026-09-01,receive,K1,10,Farm,,BP1`, and add `2026-09-10,collect,K1,5,Farm,,` with U+200E after `Farm`, as pasted text can have. `statements --through 2026-09-30` should give one owner, with 150.00 due, as it does with U+200B. NOTES.md says that invisible characters count as spacing, and refuses only a tab or a line break. The program exits with 2 and says ``line 3: `owner` has a control character``, of a name that looks right. U+200F, U+202A, U+202C and U+2066 are refused too.

### For the owner to decide
Each of these was seen. All but the last two are named in README.md or NOTES.md.
- **A mended lot that's then stopped is refunded in full.** After step 2 above, add `2026-11-20,collect,K101,1,Farm,,`. Farm gets a credit of 264.00 for rent that it owes, until K101 is put right. Rule 13 says that nothing is credited for a stopped lot. This is the second open question in NOTES.md.
- **An invoice for 0.00 can still be issued,** though the ticket says that none is. Invoice 10 sacks of BP1 for September, and mend them to 12 of PD: the next invoice has `Due 46 0.00`. It isn't issued if the rate card has changed. This is the first open question.
- **A ledger that has lost rows is invoiced with no warning,** and exit code 0. After invoicing examples/ledger.csv through 2026-11-30, its first three lines alone credit Baraka Blenders 513.00 and charge Pwani Exports 4,912.00 more. A lot that's gone altogether is credited in full.
- **A mistyped `--through` is final.** With 2062-10-31, ten sacks were invoiced 526,150.00, and 2026-10-31 was then refused. The way back is an older copy of the book, which uses the later invoices' numbers again.
- **A mistyped date in the ledger is believed.** A collection typed as 2062 leaves its sacks being charged. Five sacks received in 0026 owe 14,609,313.00, with exit code 0.
- **Ditto marks can still swallow a row that's a comma short.** With a `note` column, `2026-09-01,receive,K1,10,Farm,,BP1,"` and then `2026-09-10,collect,K1,5,Farm,,"` lose the collection. September comes to 276.00 and not 150.00, with exit code 0.
- **A hard link to the book becomes a second book** at the next run, and both then issued an Invoice 5. Symbolic links are safe.

## 2027-01-08, a second review, at e176af7

### What was tried
The code is unchanged since the review above, so this one looked elsewhere.
- 750 generated ledgers beside a new sack-by-sack model of `compare`, over a leap day, on three rate cards. One had no free days or grace, and one had falling rates and free days that outlast the first rate. Each owner's old and new bills agreed, as did the lot, days, sacks, rates and reason of every difference.
- 150 books of seven runs, in which lots and divisions swap numbers, names change case and lots are stopped. After every run with no stop, the invoices added up to the statements.
- Sixteen edits of legacy/godown.py, most of them slips. A rebuild after an edit that keeps the file's size and time, a missing or older main.foreign, another godown.py in the working folder, and Python killed during `compare`.
- Repeated rows and headers, a spreadsheet's quoting, accents, a million blank rows, 16,384 columns, slips in the options, and the ledger given as the book.
- 100,000 owners with a lot each, over 24 runs that alternate two rate cards. The last run took 9 s, the book reached 800 MB, and memory peaked at 4.4 GB.

### Bugs
No new ones. The two above are still open.

### For the owner to decide
Each of these was seen. The first three follow from the rules as they're written.
- **A division that's moved to another lot is charged twice while that lot is stopped.** Invoice these rows from 2026-09-01 through 2026-09-30, which charges all 20 sacks 552.00:

      2026-09-01,receive,K1,10,Farm,,BP1
      2026-09-01,receive,K2,10,Farm,,BP1
      2026-09-10,divide,K1,4,Farm,D1,

  Mend the division's `K1` to `K2`, add `2026-10-05,collect,K2,10,Farm,,`, which stops K2, and run the same `--through` again. Invoice 2 charges 100.80 more for K1, so Farm pays for 24 sacks until K2 is put right. Standard error names the stop, but not the double charge. Unlike bug 1, no number is reused, and rules 6 and 13 ask for just this, though rule 1 forbids it. Which should give way? It's a second case of charging twice, where README.md knows of one.
- **A credit that was passed over can be held while the rent that it canceled is charged.** Invoice K1 for September, with 10 sacks of BP1 received on the 1st and collected on the 30th. Mend that to the 20th, and add a like lot K2 from October 1 to 18. October's credit and rent cancel, so nothing is issued. If K1 is stopped in November, the owner is invoiced 120.00 for K2, and the credit of 120.00 waits.
- **A mistyped rate is final.** With `"12.0"` for `"1.20"`, ten sacks were invoiced 2,760.00 for September. After mending and rebuilding, their statement says 276.00, but `invoice` prints `Nothing to invoice.`, by rule 12. The monthly routine says to check a draft's date, but not its rates. An edit with no rebuild also leaves the old rates in use, with no warning.
- **A collection that's entered twice is believed if the stock allows it.** Two copies of `2026-09-10,collect,K1,5,Farm,,` on ten sacks give 24.00 for September and not 150.00, with exit code 0.
- **A ditto mark under `owner` becomes an owner.** A spreadsheet saves it as `""""`. Two such receipts, under different producers' rows, went on one `Statement for "`, with exit code 0.
- **A book accepts a ledger that has none of its lots.** Given the wrong file, it credits everything and charges the other file's lots, with exit code 0. Those invoices can't be withdrawn.
- Smaller things:
  - Given `--through` twice, `invoice` uses the last with no warning.
  - A no-break space in a collection's `to` refuses the ledger, though the cell looks empty.
  - Ditto marks in a note also swallow a whole row if the line between them ends in a lone CR.
  - A rate of `"1e30"` panics, with exit code 101 and not 3. No real card has one, so it isn't counted as a bug.
