# tea-rent

Works out what producers and buyers owe for tea in a Mombasa warehouse, and explains how that differs from the old billing. It also keeps a book of invoices, and corrects what was already billed.

The old Python module, legacy/godown.py, charges for a whole lot until its last sack leaves. It passes all of the rent to the first buyer, and starts that buyer at the lowest rate. This command takes its rates from that module, but bills each sack for each day, through partial collections, divisions and resales, at rates that rise with the tea's age.

**The rates are placeholders,** as are the 7 free days and the 14 days of grace. Put the real ones in legacy/godown.py before sending anyone a bill.

## Running it

Building needs Python 3.11 or later and a C compiler. Keep tmp/main.foreign beside the program, and build again after changing the rates.

    stet build
    tmp/main rates
    tmp/main statements examples/ledger.csv --through 2026-11-05
    tmp/main compare examples/ledger.csv --through 2026-11-05
    tmp/main statements examples/ledger.csv --from 2026-10-01 --through 2026-10-31

`statements` prints [a statement for each owner](examples/statements.txt). `compare` prints this summary, and then leads from each owner's old bill to their new one, with [the dates, sack-days and reason for every difference](examples/comparison.txt).

                             Old       Old        New       New  Change in     Change
                       sack-days      rent  sack-days      rent  sack-days    in rent
    Producers                840  1,008.00        840  1,008.00          0       0.00
      Kericho Hills          840  1,008.00        840  1,008.00          0       0.00
    Buyers                 1,480  2,280.00        700  1,257.00       -780  -1,023.00
      Baraka Blenders          0      0.00        260    513.00       +260    +513.00
      Pwani Exports        1,480  2,280.00        440    744.00     -1,040  -1,536.00
    Everyone               2,320  3,288.00      1,540  2,265.00       -780  -1,023.00

Both commands need `--through`, the last day to bill. The period includes both of its dates. Without `--from` it begins on the ledger's earliest date, leaving out the rows of any stopped lots. Rows after the period are still read, and can still stop their lot.

A mistyped date that still adds up is believed for its own lot. If a collection is typed as 2062, those sacks go on being charged up to `--through`, with no warning. No other received lot's charges change.

## The monthly routine

The first month, start a book with `--from`. That fixes its first day, and earlier days are never charged.

    tmp/main invoice examples/ledger.csv --book rent.book --from 2026-09-01 --through 2026-09-30

Each month after that:

1. Add the new rows to the same ledger, and mend any wrong ones where they stand.
2. Read a draft, which changes nothing. Check its date: once a day is covered, an earlier `--through` is refused, and the only way back is a copy of the book.

       tmp/main invoice examples/ledger.csv --book rent.book --through 2026-10-31 --draft

3. Run that again without `--draft`, and send the invoices that it prints. Then back up the book.
4. If a lot was stopped, mend its row. It catches up next month, or now if you run the same `--through` again.

**Never remove old rows from the ledger,** even for tea that left long ago, and never start a fresh ledger for the same book. A lot that's gone from the ledger is credited in full. Keep old grades on the rate card too, since a row with an unknown grade is refused.

Each owner with something due, or with a credit, gets one invoice. Its corrections come first: for every day covered before, they're what the ledger now makes chargeable, less what was invoiced. The new days follow, as `statements` charges them. If there are no invoices it prints `Nothing to invoice.` The days count as covered either way, and keep that run's rate card.

An owner whose `Due` would be exactly 0.00 is passed over, in a draft too. That happens when a lot number is mended, a division is entered late, or a correction cancels the new days' rent. Nothing is printed for them, and the next owner takes the number. Their lines don't count as invoiced, so they come as corrections with that owner's next invoice, worked out from the ledger as it is then. An invoice for 0.00 that's already in the book still reprints.

There's one exception. Lines at different rates can cancel in shillings but not in sack-days, as when 10 sacks at 1.20 are mended to 12 at 1.00. If the book has only ever had one rate card, that invoice for 0.00 is still issued, so that the owner's invoices add up to their statement in sack-days too.

While a lot is stopped, nothing is charged for it or its divisions. Standard error says so, and the invoices don't. What was invoiced for it stands, but only for the owners that its rows name, buyers and its divisions' rows included. Anyone else is invoiced as if that lot weren't in the ledger, even if that credits them. Nor does a stop hold what was invoiced as part of another received lot that's still in the ledger and isn't stopped. So if a division's row is mended to divide a stopped lot, the lot that it left is corrected as usual, and the division is credited. A credit that was passed over waits too if its lot is then stopped, even while the rent that it canceled is charged.

The ledger can't say which lot an old number meant, so:
- If a stopped lot's number was mended and that hasn't been invoiced yet, the old number is credited, as gone from the ledger.
- If one lot's number was mended and a different lot with the old number is stopped, **an owner who's named in both lots can still be charged twice** until the stop is put right.
- So can the owner of a division that moves to a stopped lot, if the lot that it left has also been renumbered or made a division, and they haven't been invoiced since.

An earlier release's book still works, but that release can't read it again after this one has saved it. Those releases didn't record a division's move when they passed over its owner. Such a division stands with its new lot, so it can be charged twice if that's stopped before the owner's next invoice.

A day keeps the rates, free days and grace of the run that first covered it, even for a lot that's entered late. So invoice the days at the old rates before you change them. A grade that wasn't on a day's card takes the first later run's card that has it.

    tmp/main reprint rent.book 2

`reprint` prints an invoice exactly as it was issued. The book is saved before anything is printed, so if a run's output is lost, running it again won't bring it back: reprint from the last number that you sent. Check for that after a crash or a failed save too, since the book may have been saved just before it. The book is one binary file, and is refused if it's damaged or edited. Of two runs at once that would both change it, one is refused, and can be run again.

## The ledger

It's a CSV file with the columns `date,event,lot,sacks,owner,to,grade`, like [this example](examples/ledger.csv). Dates are written as 2026-09-01, and events in any case. Blank lines are skipped, and messages give the file's own line numbers. Other columns are ignored, even if they share a heading, but none of these seven headings may be repeated, in any case.

**Notes must stay on one line.** A ledger is refused if any cell has a line feed or a carriage return inside it, even a quoted note or a heading, since that's also how a row looks between two ditto marks. The message gives the line where that row starts. Quoted commas and quotes within one line are fine.

| `event` | `owner` | `to` | `grade` |
|-|-|-|-|
| `receive` | the producer | | one that `rates` lists |
| `sell` | the seller | the buyer | |
| `divide` | whose sacks they are | the new lot's number | |
| `collect` | whose sacks they are | | |

In names, lot numbers and grades, the marks `'`, `’`, `‘`, `ʼ` and `` ` `` are all matched and sorted as `'`. So `Murang'a Tea` and `Murang’a Tea` are one owner, printed as first spelled, but `Muranga Tea` is someone else.

In names and lot numbers, the direction marks U+061C, U+200E, U+200F, U+202A to U+202E and U+2066 to U+2069 count as spacing, and are never printed. A `to` with only no-break spaces or invisible characters is empty.

A ledger is refused if an owner, a buyer or a lot number has no letter or digit of any script, as with a ditto mark. Those five apostrophes aren't letters. But `ditto` or `-do-` is taken for a name, so write every name out.

A lot's first 7 days are free. A sack's first sale is its auction, and its producer goes on paying for 14 days of grace. After that, each day falls to whoever owns the sack. A producer who has bought sacks back sells those before their unsold ones, and they get no new grace.

One day's rows go in the file's order, so write a purchase above that day's collection. A collection that's written above the purchase it depends on stops its lot.

A collection larger than the owner's remaining stock stops that lot from being billed, together with all that came from the same receipt. The other lots are still billed, and standard error names the row.

| Exit code | Meaning |
|-|-|
| 0 | Every lot was billed. |
| 1 | The report was printed, but some lots were stopped. |
| 2 | The command line, the ledger or the book is invalid, the totals are too large to count, or another run changed the book. No invoice was issued. |
| 3 | The old module failed, or its bill couldn't be explained. |
| 4 | The report couldn't be written, or saving the book failed. The message says which. |
| 101 | The command crashed, or its Python process was killed. |

## What's proved and what's tested

The proofs begin with the ledger's rows once they've been read, and end with the figures that are about to be printed. They hold for any rates, and for any run that prints its report. They don't show that one is printed.

Proved, about stock:
- Each row is given to exactly one received lot, and each lot's rows are in date order.
- Selling, dividing and collecting never make or lose a sack. Each takes exactly its sacks from the owner's stock, gives them to the buyer or the new lot if there is one, and changes nobody else's.
- A lot is stopped if one of its rows is dated before it arrived, or takes more than the earlier rows left that owner. Every other lot is billed, once, whatever lots are beside it.
- On every day since the tea arrived, each owner is taken to hold the stock that the rows up to that day add up to.

Proved, about the period of `statements` and `compare`:
- It ends on the date given as `--through`, whatever the ledger says.
- It begins on the date given as `--from`. Without one, no billed lot arrived before it begins.

Proved, about a lot's bill for a period:
- Each day of the period lists the sacks that have arrived less those that have been collected, each as free or charged to one party. No other day is listed.
- A day's rate goes by the time since the tea arrived, whatever sales and divisions it has been through.
- The producer pays for a sack until the grace period after its first sale ends, and from then on whoever owns it that day.
- A buyer never pays for more sacks than the ledger gives them that day, or than the producer had sold a whole grace period earlier. Once every sale by the producer so far is past its grace period, everyone pays for exactly the sacks that they own.

Proved, about the reports' figures:
- An owner's statement has each of their lines from every billed lot once, and nobody else's. What's due is the exact sum of those lines.
- In the comparison, an owner's new bills as a producer and as a buyer come to that same sum. Their old bills come to what the old module answered for the same lots and period.
- An owner's old bill plus their listed differences is their new bill, over all of their lots. This holds because it's checked on every comparison, as below.
- A row of the summary is the sum of the owners that are put in it, and its change is the sum of their listed differences.

Proved, about the book:
- Within one book, invoices are numbered from 1, with none skipped or used twice. An older copy of the book uses the later numbers again.
- A run keeps every earlier invoice unchanged, and the copy for a number is the text that was issued under it.
- Once a day has rates, free days and grace for a grade, no later rate card changes them. That it gets them from the right run's card, and that corrections use them, is only tested.
- For each owner, lot, day and rate, the correction is what's now chargeable less what was invoiced. Finding those two amounts is only tested.
- No stop holds anything that was invoiced to an owner whom no stopped lot's rows name. Matching the book's names to the ledger's is only tested.
- Each of a run's lines goes to its own owner, once, and to nobody else. `Due` is the exact sum of an owner's lines.
- An owner is passed over exactly when their lines come to 0.00. If the book has had only one rate card, they must come to 0 sack-days too. Everyone else's lines and order stay as they were. Telling whether the book has had one card is only tested.
- `invoice` saves the book before it prints any invoice. No other command writes a file, and nor does `--draft`.

It isn't proved that invoices charge each sack-day just once, or that anyone whom a stopped lot doesn't name gets exactly the invoice that they would without it. Both are only tested, and the monthly routine above says when an owner can be charged twice.

Checked on every comparison: for each owner and lot, the old bill plus the listed differences is the new bill, in sack-days and in cents. Where the reason is that tea is aged from arrival, the old rate is the one for the time since the first sale. If either check fails, nothing is printed.

Only tested:
- The Python, and that each lot gets its grade's rates.
- Reading the CSV, with one row to a line, which names are refused, dropping direction marks, matching and sorting names, finding the received lot that a row belongs to, and the order of one day's rows.
- Choosing which of an owner's sacks move, and reading the command line.
- That retyping a date in one received lot changes no line for another, in either report.
- That each step is handed all that the one before it gave: the lots, the bills, and an owner's lines to be totaled.
- That a good ledger isn't refused, and that totals are called too large only when they are.
- The basis given for each line, and the dates, rates and reason given for each difference. That the differences always add up, so that the checks pass.
- Who counts as a producer, which owners go in each row of the summary, the total of free days, the notices of stopped lots, and all printing.
- That an invoice's new days end on `--through`, and are charged as `statements` charges them.
- That each owner who isn't passed over gets an invoice, and that the saved book has the invoices that were printed.
- That an owner's invoices add up to their statement, that a stopped lot's invoices stand for those it names, that a moved division's don't, matching names and grades between the book and the ledger, and the order and merging of corrections.
- That lines which were passed over come with the owner's next invoice, and that `--draft` shows the invoices that the same run would issue.
- Writing and reading the book's file, refusing a damaged one, and the other refusals. That a kill, a power cut or a failing disk leaves the old book or the new, and that two runs at once don't both use a number.

For these, generated ledgers go through a model, src/model.tests, that walks the warehouse one sack and one day at a time. They have up to four lots that share owners, with three grades, shuffled rows, mistakes, and periods that begin or end among the rows. Both printed reports are read back and compared with the model, sack-day by sack-day. A ledger of 50,000 lots and 350,000 rows takes about 4 seconds and 400 MB to compare. Time grows faster with the rows of a single lot: one that's sold and collected in 20,000 parts takes three or four times as long.

A second model, src/book_model.tests, follows five runs of `invoice` a day at a time, while rows arrive late, lots are stopped, mended, regraded, renumbered and removed, divisions move between lots, owners are passed over, and the rate card changes. With those 50,000 lots, a year's book is about 60 MB, and a run takes about 3 seconds and 550 MB. Both grow with the book, since every run reads all of it. Smaller generated books, in src/invoicing.tests, set each run beside the same run without a stopped lot, and check that an owner whose divisions move never pays for more sacks than they had.
