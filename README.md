# tea-rent

This command works out the rent that producers and buyers owe on tea in a Mombasa warehouse. It reads a ledger of what was received, sold, divided and collected, and issues each month's invoices. It keeps those in a book, so that it can correct them when the ledger is mended.

It replaces the billing in an old Python module, legacy/godown.py. That charges for a whole lot until its last sack leaves, passes all of the rent to the first buyer, and starts that buyer at the lowest rate. This command takes its rates from that module, but bills each sack for each day, and can explain every difference.

A lot's first 7 days are free, and after that its rate rises with the tea's age. A sack's first sale is its auction, and its producer goes on paying for 14 days of grace. From then on, each day falls to whoever owns the sack.

**The rates are placeholders,** as are the 7 free days and the 14 days of grace. Put the real ones in legacy/godown.py before sending anyone a bill.

## Getting started

Building needs Python 3.11 or later and a C compiler. Keep tmp/main.foreign beside the program, and build again whenever you change the rates. These commands build it, list the rates, and invoice September from [the example ledger](examples/ledger.csv):

    stet build
    tmp/main rates
    tmp/main invoice examples/ledger.csv --book rent.book --from 2026-09-01 --through 2026-09-30

The last one prints an invoice for each owner:

    Invoice 1 for Kericho Hills, through 2026-09-30, in KES
    Lot   From        Through     Sacks  Sack-days  Rate    Amount  Basis
    K101  2026-09-08  2026-09-14     40        280  1.20    336.00  before auction
    K101  2026-09-15  2026-09-28     40        560  1.20    672.00  grace period
    Due                                        840        1,008.00

    Invoice 2 for Pwani Exports, through 2026-09-30, in KES
    Lot   From        Through     Sacks  Sack-days  Rate  Amount  Basis
    K101  2026-09-29  2026-09-30     40         80  1.20   96.00  bought at auction
    Due                                         80         96.00

`--from` starts a new book, so give it only the first time. It fixes the book's first day, and earlier days are never charged.

## The monthly routine

1. Add the new rows to the same ledger, and mend any wrong ones where they stand. Never remove old rows.
2. Read a draft, which changes nothing. **Check its date and its rates.** Once a run has covered a day, an earlier `--through` is refused, and the day keeps even a mistyped rate for good.

       tmp/main invoice examples/ledger.csv --book rent.book --through 2026-10-31 --draft

3. Run that again without `--draft`, and send the invoices that it prints. Then back up the book.
4. If standard error says that a lot isn't billed, mend the row that it names. The lot catches up next month, or now if you run the same `--through` again.

Each owner with something due, or with a credit, gets one invoice. Its corrections come first: for the days covered before, they're what the ledger now makes chargeable, less what was invoiced. The new days follow. If there are no invoices it prints `Nothing to invoice.`, and the days still count as covered.

This prints an invoice again, exactly as it was issued:

    tmp/main reprint rent.book 2

## Statements and the comparison

These commands need no book. `statements` prints [a statement for each owner](examples/statements.txt). `compare` leads from each owner's old bill to their new one, with [the dates, sack-days and reason for every difference](examples/comparison.txt).

    tmp/main statements examples/ledger.csv --through 2026-11-05
    tmp/main compare examples/ledger.csv --through 2026-11-05

Both need `--through`, the last day to bill, and take `--from` as the first. Without `--from`, the period begins on the ledger's earliest date, leaving out the rows of any stopped lots.

## The ledger

The ledger is a CSV file with the columns `date,event,lot,sacks,owner,to,grade`. Dates are written as 2026-09-01, and events in any case.

| `event` | `owner` | `to` | `grade` |
|-|-|-|-|
| `receive` | the producer | | one that `rates` lists |
| `sell` | the seller | the buyer | |
| `divide` | whose sacks they are | the new lot's number | |
| `collect` | whose sacks they are | | |

A collection larger than the owner's remaining stock *stops* that lot from being billed, together with all that came from the same receipt, even if the row is dated after the period. The other lots are still billed. One day's rows go in the file's order, so write a purchase above that day's collection, or the lot is stopped.

- Blank lines are skipped, and messages give the file's own line numbers. Other columns are ignored, even if they share a heading, but none of the seven may be repeated, in any case.
- Notes must stay on one line. A line feed or carriage return in any cell, even a quoted note or a heading, refuses the ledger, since that's also how a row looks between two ditto marks. The message gives the line where that row starts. Quoted commas and quotes are fine.
- Write every name out. A name or lot number with no letter or digit of any script refuses the ledger, but `ditto` or `-do-` is taken for a name.
- In names, lot numbers and grades, the marks `'`, `’`, `‘`, `ʼ` and `` ` `` are all matched and sorted as `'`, and aren't letters. So `Murang'a Tea` and `Murang’a Tea` are one owner, but `Muranga Tea` is someone else.
- In names and lot numbers, the direction marks U+061C, U+200E, U+200F, U+202A to U+202E and U+2066 to U+2069 count as spacing, and are never printed. A `to` with only no-break spaces or invisible characters is empty.

## Limits

### Mistakes that are believed

The program gives no warning of a mistake that still adds up.

- A row that's entered twice is believed, if the stock allows it.
- A mistyped date is believed for its own lot. If a collection is typed as 2062, those sacks go on being charged up to `--through`.
- The wrong ledger is believed, and any lot that's gone from the ledger is credited in full. So never remove old rows, even for tea that left long ago, and never start a fresh ledger for the same book.
- The only way back from a mistyped `--through` or rate is an older copy of the book, which uses the later invoice numbers again.

### Changing the rates

A day keeps the rates, free days and grace of the run that first covered it, even for a lot that's entered late. So invoice the days at the old rates before you change them. A grade that wasn't on a day's rate card takes the first later run's card that has it. Keep old grades on the card, since a row with an unknown grade is refused.

### An owner with nothing due

An owner whose `Due` would be exactly 0.00 is *passed over*, in a draft too, as when a lot number is mended or a correction cancels the new rent. They get no invoice, and the next owner takes the number. Their lines come as corrections with their next invoice, worked out from the ledger as it is then.

There's one exception. Lines can cancel in shillings but not in sack-days, as when 10 sacks at 1.20 are mended to 12 at 1.00. If every run, this one included, has had the same rate card, that invoice for 0.00 is issued, so that the owner's invoices add up to their statement in sack-days too.

### While a lot is stopped

Nothing is charged for a stopped lot or its divisions. Standard error says so, and the invoices don't. What was invoiced for it stands, but only for the owners that its rows name, buyers and its divisions' rows included. Anyone else is invoiced as if the lot weren't in the ledger, even if that credits them. If a division's row is mended to divide a stopped lot, the division is credited, and the lot that it left is corrected as usual.

The ledger can't say which lot an old number meant. So if a stopped lot's number was mended and that hasn't been invoiced yet, the old number is credited, as gone from the ledger.

**An owner can be charged too much** until the stop is put right, in these cases:

- They can be charged twice if their lot's number was mended, and a different lot that has the old number, and also names them, is stopped.
- They can be charged twice if their division moves to a stopped lot, the lot that it left has been renumbered or made a division, and they haven't been invoiced since.
- They can be charged twice if an earlier release passed them over when their division moved, and its new lot is stopped before their next invoice. Those releases didn't record the move.
- A credit that was passed over waits if its lot is then stopped, even while the rent that it canceled is charged.

### The book's file

- The book is saved before anything is printed. If a run's output is lost, running it again won't bring it back, so reprint from the last number that you sent. Check for that after a crash or a failed save too.
- It's one binary file, and is refused if it's damaged or edited. A hard link to it becomes a separate copy at the next run, and the two would then use the same invoice numbers.
- Of two runs at once that would both change it, one is refused, and can be run again.
- An earlier release's book still works, and its invoices for 0.00 still reprint. But a release that didn't record divisions' moves can't read a book that this one has saved.

### Size

A ledger of 50,000 lots and 350,000 rows takes about 4 seconds and 400 MB to compare. Time grows faster with the rows of a single lot: one that's sold and collected in 20,000 parts takes three or four times as long. With those 50,000 lots, a year's book is about 60 MB, and a run of `invoice` takes about 3 seconds and 550 MB. Both grow with the book, since every run reads all of it.

## Exit codes

| Code | Meaning |
|-|-|
| 0 | Every lot was billed. |
| 1 | The report was printed, but some lots were stopped. |
| 2 | The command line, the ledger or the book is invalid, the totals are too large to count, or another run changed the book. No invoice was issued. |
| 3 | The old module failed, or its bill couldn't be explained. |
| 4 | The report couldn't be written, or saving the book failed. The message says which. |
| 101 | The command crashed, or its Python process was killed. |

## What's proved and what's tested

The proofs begin with the ledger's rows once they've been read, and end with the figures that are about to be printed. They hold for any rates, but don't show that a report is printed at all. The Python, the command line, the refusals and all printing are only tested. So is the fact that each step is handed all that the one before it gave.

**The ledger.** It's proved that each row is given to exactly one received lot, and that each lot's rows are in date order. Finding the right lot, the order of one day's rows, reading the CSV, and checking, matching and sorting names and grades are only tested.

**Stock.** It's proved that no sack is made or lost, and that on every day each owner holds the stock that the rows add up to. A lot is stopped exactly when one of its rows is dated before it arrived, or takes more than the earlier rows left that owner. Every other lot is billed once. Choosing which of an owner's sacks move is only tested.

**Rent.** It's proved that each day that a sack is stored in the period is either free or charged to one party, and that no other day is charged. Its rate goes by the time since the tea arrived. The producer pays until the grace period ends, and then that day's owner does. A buyer never pays for more sacks than the ledger gives them, or than the producer had sold a whole grace period earlier. It's only tested that a lot gets its own grade's rates, that each line gives the right basis, and that no date in one lot changes another's lines.

**Statements.** It's proved that the period of either report ends on `--through`, and begins on `--from`, or else no later than any billed lot's arrival. A statement has each of its owner's lines once, and nobody else's, and `Due` is their exact sum. The total of free days and the notices of stopped lots are only tested.

**The comparison.** It's proved that an owner's new bills come to their statement's `Due`, that their old bills come to what the old module answered, and that each row of the summary is the sum of the owners in it. Two things are checked on every run, and nothing is printed if either fails. The old bill plus the listed differences has to be the new bill, and an old rate that's put down to a sale has to be the one for the time since that sale. It's only tested that those checks pass, that each difference has the right dates, rates and reason, and that each owner is in the right rows.

**Invoices.** It's proved that each correction is what's now chargeable less what was invoiced, but finding those two amounts is only tested. It's also proved that each line goes on its own owner's invoice once, that `Due` is the exact sum, and that an owner is passed over exactly when that's 0.00, apart from the exception above. It's only tested that everyone else's invoice is then issued, and that the program can tell whether the book has had one rate card. The same goes for the new days' lines, the order and merging of corrections, drafts, and the later invoicing of what was passed over. **It isn't proved that invoices charge each sack-day just once,** or that they add up to the statement. Both are only tested, and the limits above say when they don't.

**Stops in the book.** It's proved that a stop leaves nothing standing for an owner whom no stopped lot names. Everything else about which lines stand is only tested, as is matching the book's names to the ledger's.

**The book.** It's proved that a book's invoices are numbered from 1 with none skipped or used twice, that a run leaves the earlier ones unchanged, and that a reprint is the text that was issued. No later rate card changes a day's rates, free days or grace. `invoice` saves the book before it prints any invoice, and neither a draft nor any other command writes a file. It's only tested that a day gets the right run's card, that corrections use it, and that the saved invoices are those that were printed. The file itself is only tested too, with damage, kills, power cuts, a failing disk and two runs at once.

## Changing the program

[NOTES.md](NOTES.md) has the rules that must always hold. Check a change with these commands:

    stet prove --thorough
    stet test --thorough --scripts

Each module's own tests are beside it in src/. Those in src/scenes/ run the whole command, with a file for each subject, and the scripts in test/ run the built program. Generated ledgers are set beside two slow models that share no code with it. src/model.tests walks the warehouse one sack and one day at a time, and src/book_model.tests follows several runs of `invoice` while rows are mended, lots are stopped and the rates change.
