# Notes

## Open questions
None.

## Rules that must always hold
1. Each day that a sack spends in the warehouse is either free or charged to exactly one party.
2. Nobody pays for a sack before it arrives, or once it has been collected.
3. The producer pays until the grace period after the auction ends. From then on, whoever owns the sack that day pays, since a resale has no grace period of its own.
4. Dividing or reselling a lot never resets its age: a day costs the rate card's rate for the time since the tea arrived.
5. Selling, dividing and collecting never make or lose a sack.
6. A row that takes more than its owner's remaining stock stops its lot, and no other. So does a row dated before the lot arrived or was divided off.
   - The stop covers the lot as it was received, with every lot divided from it. Nothing is charged for them, to any owner or for any period, even one that ends before the bad row.
   - The other lots are billed as if it weren't in the ledger. Anyone whom its rows don't name is invoiced as if it weren't there, even if that credits them. Its divisions' rows count, and so do buyers.
   - For the owners that its rows do name, what was invoiced for it stands, and isn't credited. A lot number that's in the ledger is stopped or not as the ledger now has it. One that's gone goes with the received lot that it was last billed with, even in a run that passed over its owners.
   - Nothing stands that was invoiced as part of another received lot, if that lot still has a receipt in the ledger and isn't stopped. A division was invoiced as part of the lot that it was in at its owner's last invoice, not counting invoices issued while it stood.
   - Only the lot's first bad row is reported. The lot is named on the statement of each of its owners, but on no invoice, and is left out of both sides of the comparison.
7. Every difference is explained: an owner's old bill plus the listed differences is their new bill, to the sack-day and to the cent.
8. Nobody is billed for a day after the date given as `--through`, and no date in one received lot changes what's charged for another.
9. Which apostrophe is typed, a direction mark in a name or lot number, the case of an event, blank lines and repeated ignored headings never change what anyone owes.
10. No row is ever read as part of another row.
11. With no lot stopped and one rate card, an owner's invoices add up, in sack-days and cents, to their statement from the latest run's ledger for all the book's days.
12. An issued invoice never changes, and no number is skipped or used twice. Passing over an owner leaves no gap in the numbers, and changes no line on anyone else's invoice.
13. A new rate card never changes what the book charges for a day already covered.
14. The book is saved, wholly or not at all, before any invoice is printed. A refusal leaves it alone. So does a draft, which shows exactly the invoices that the same run would issue.

## Other rules

### Days and sacks
- A day goes by how things stand at its close. The day of arrival is a day in storage, at age 0, and the day of collection isn't. The day of the auction is the first day of grace.
- Rows take effect in date order, and a lot's receipt comes first on its day, wherever it's written.
- When an owner moves only some of their sacks in a lot, those that were auctioned first go first, and unsold ones last.
- A period with no days is refused, as when `--through` is before the default `--from`. If every lot is stopped, that default goes by their rows.

### Reading the ledger
- Every command that reads the ledger refuses it if it has no rows, or if a row can't be read, has an unknown grade, sells to the seller, creates a lot number a second time or names one that's never created.
- Names and lot numbers match whatever their case and spacing, and are printed as they were first spelled in the file. Spacing is any number of spaces, before, after or inside, no-break spaces and invisible characters included: `K 101` is `K101`, and `Jo Ann` is `Joann`. Accents and punctuation other than the apostrophes count, so `K-101` is another lot. A tab inside a name is refused.
- Any of Unicode's numerals counts as a digit in a name or a lot number, even `Ⅷ` or `½`. An invisible character never counts as a letter.
- A receipt's grade, as it's typed, is matched in the same way to today's rate card and to each of the book's. If several of a card's grades match, the one that's spelled as typed, with straight apostrophes, is used. Failing that it's the first with the same case and spacing, or else the first. `grade` is ignored on any other row.
- A blank line has only ordinary spaces and tabs. A row whose cells have only spacing is skipped too, if it has as many cells as the header.

### The comparison
- An owner is a producer for the lots that they delivered, even if they buy some back, and a buyer for the rest.
- Only charged sack-days are counted. Where just the rate differs, the change in sack-days is 0, and the reason says how many were repriced.

### The book
- A correction is worked out for each owner, lot, day and rate. Consecutive days with the same lot, rate and difference make one line, even across runs. Corrections are sorted by lot, first day and rate.
- Names and lot numbers match between the book and the ledger as they do within a ledger. An invoice has the ledger's spelling, even from the rows of a stopped lot that names its owner, or else the one last invoiced to anyone.
- A run's rate card counts even if the run covered no days and issued nothing. A draft's card isn't kept.
- `--from` is refused if any file has the book's name, even an empty one.
- Of two runs at once, the one that comes to save second is refused if the first changed the book.
