# Notes

## Open questions
None.

## Rules that must always hold
1. Each day that a sack spends in the warehouse is either free or charged to exactly one party.
2. Nobody pays for a sack before it arrives, or once it has been collected.
3. The producer pays until the grace period after the auction ends. From then on, whoever owns the sack that day pays.
4. Dividing or reselling a lot never resets its age: a day costs the rate card's rate for the time since the tea arrived.
5. Selling, dividing and collecting never make or lose a sack.
6. A collection larger than the owner's remaining stock stops that lot from being billed, and no other lot. The others are billed as if it weren't in the ledger.
7. Every difference is explained: my old bill plus the listed differences is my new bill, to the sack-day and to the cent.
8. Nobody is billed for a day after the date given as `--through`, and no date in one received lot changes what's charged for another.
9. Which apostrophe is typed, the case of an event, blank lines and repeated ignored headings never change what anyone owes.
10. With no lot stopped and one rate card, an owner's invoices add up, in sack-days and cents, to their statement from the latest run's ledger for all the book's days.
11. An issued invoice never changes, and no number is skipped or used twice.
12. A new rate card never changes what the book charges for a day already covered.
13. While a received lot is stopped, nothing is charged for it or its divisions, and nothing is credited for them to the owners that its rows name. But a stop doesn't hold what was invoiced as part of another received lot that's still in the ledger and isn't stopped.
14. The book is saved, wholly or not at all, before any invoice is printed. A draft or a refusal leaves it alone.
15. Passing over an owner leaves no gap in the numbers, and changes no line on anyone else's invoice.
16. A draft shows exactly the invoices that the same run would issue.
17. Anyone whom a stopped lot's rows don't name is invoiced as if it weren't there, even if that credits them. Its divisions' rows count, and so do buyers.
18. No row is ever read as part of another row.
19. A direction mark in a name or lot number never changes what anyone owes.

## Other rules
- The producer pays during the grace period. The free days are a separate allowance, counted from a lot's arrival.
- A resale has no grace period of its own. Rent passes on the day of the resale, or when the auction's grace period ends if that's later.
- The old billing charges for a whole lot until its last sack leaves. It passes the whole lot to the first buyer, ignores later sales, and counts that buyer's rates from the sale and not from the arrival.
- The rates, the 7 free days and the 14 days of grace in legacy/godown.py are placeholders.
- A day goes by how things stand at its close. The day of arrival is a day in storage, at age 0, and the day of collection isn't. The day of the auction is the first day of grace.
- Rows take effect in date order, and those of one day in the file's order, except that a lot's receipt always comes first. So a collection written above that day's purchase stops its lot.
- When an owner moves only some of their sacks in a lot, those that were auctioned first go first, and unsold ones last. So a producer's bought-back sacks are sold before their unsold ones, with no new grace.
- A stop covers the lot as it was received, with every lot divided from it, for every owner and every period, even one that ends before the bad row.
- Selling or dividing off more than the owner holds stops a lot as a collection does. So does a row dated before the lot arrived or was divided off. Only a lot's first such row is reported.
- A stopped lot is named on the statement of each of its owners, but on no invoice, and is left out of both sides of the comparison.
- If every lot is stopped, the default `--from` goes by their rows, since nothing is charged.
- A period with no days is refused, as when `--through` is before the default `--from`.
- The whole ledger is refused if it has no rows, or if a row can't be read, has an unknown grade, sells to the seller, creates a lot number a second time or names one that's never created.
- Names and lot numbers that differ only in case, spacing or the kind of apostrophe are the same, and are printed as they were first spelled in the file. Spacing is any number of spaces, before, after or inside, no-break spaces and invisible characters included: `K 101` is `K101`, and `Jo Ann` is `Joann`. Other punctuation and accents count, so `K-101` is another lot. A tab inside a name is refused.
- Any of Unicode's numerals counts as a digit in a name or a lot number, even `Ⅷ` or `½`. An invisible character never counts as a letter.
- A grade is matched to the rate card in the same way. If several of the card's grades match, the one that's spelled as typed, with straight apostrophes, is used. Failing that it's the first with the same case and spacing, or else the first.
- A blank line has only ordinary spaces and tabs. A row of blank cells is skipped too, if it has as many as the header. A blank cell has only spacing, as it's meant for names above.
- `grade` is ignored on any row but a receipt.
- In the comparison, an owner is a producer for the lots that they delivered, even if they buy some back, and a buyer for the rest.
- The comparison counts only charged sack-days. Where just the rate differs, the change in sack-days is 0, and the reason says how many were repriced.
- A correction is the sacks now chargeable to an owner for a lot, day and rate, less those invoiced so far. Consecutive days with the same lot, rate and difference make one line, even across runs. They're sorted by lot, first day and rate.
- A lot number that's in the ledger is stopped or not as the ledger now has it. One that's gone goes with the received lot that it was last billed with, even in a run that passed over its owners. So a division whose rows are removed while its lot is stopped stands until the lot is put right, for the owners that the lot's rows still name.
- For rule 13, a division was invoiced as part of the lot that it was in at its owner's last invoice, not counting invoices issued while it was held. So a moved division stands with its new lot once that owner has had an invoice since the move, and not before. A received lot is still in the ledger only if a receipt has its number.
- An owner whose `Due` would be exactly 0.00 is passed over: they get no invoice or draft, and their lines don't count as invoiced. The days are covered all the same, on that run's rate card.
- The one exception keeps rule 10: if every run so far, this one included, has had the same rate card, the sack-days have to come to 0 as well. So when 10 sacks at 1.20 are mended to 12 at 1.00, an invoice for 0.00 is issued. A stopped lot makes no difference to that, by rule 6.
- Nothing links a mended lot number to the old one. If the mend is passed over and the lot is then stopped, the old number is credited in full, as gone from the ledger, and the new one is charged once it's put right.
- There's no way back from a mistyped `--through`, other than a copy of the book.
- Names and lot numbers match between the book and the ledger as they do within a ledger. An invoice has the ledger's spelling, even from the rows of a stopped lot that names its owner, or else the one last invoiced to anyone.
- For a grade that's missing from a day's rate card, the card of the first later run that has it is used. A run counts even if it covered no days and issued nothing. A draft doesn't.
- A lot's grade is matched to each of the book's rate cards as it's typed in the ledger.
- `invoice` refuses any ledger that `statements` can't read. So one with no rows is refused and not credited, and so is one with a grade that's only on earlier rate cards.
- `--from` is refused if any file has the book's name, even an empty one.
- Of two runs at once, the one that comes to save second is refused if the first changed the book.
