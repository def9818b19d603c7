Rent from 2026-09-01 through 2026-11-05, in KES

Statement for Baraka Blenders
Lot     From        Through     Sacks  Sack-days  Rate  Amount  Basis
K101-A  2026-10-10  2026-10-30     10        210  1.80  378.00  bought on resale
K101-A  2026-10-31  2026-11-04     10         50  2.70  135.00  bought on resale
Free                                           0          0.00
Due                                          260        513.00

Statement for Kericho Hills
Lot   From        Through     Sacks  Sack-days  Rate    Amount  Basis
K101  2026-09-01  2026-09-07     40        280  free      0.00  before auction
K101  2026-09-08  2026-09-14     40        280  1.20    336.00  before auction
K101  2026-09-15  2026-09-28     40        560  1.20    672.00  grace period
Free                                       280            0.00
Due                                        840        1,008.00

Statement for Pwani Exports
Lot   From        Through     Sacks  Sack-days  Rate  Amount  Basis
K101  2026-09-29  2026-09-30     40         80  1.20   96.00  bought at auction
K101  2026-10-01  2026-10-04     40        160  1.80  288.00  bought at auction
K101  2026-10-05  2026-10-09     20        100  1.80  180.00  bought at auction
K101  2026-10-10  2026-10-19     10        100  1.80  180.00  bought at auction
Free                                         0          0.00
Due                                        440        744.00
