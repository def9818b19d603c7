Old and new rent from 2026-09-01 through 2026-11-05, in KES

                         Old       Old        New       New  Change in     Change
                   sack-days      rent  sack-days      rent  sack-days    in rent
Producers                840  1,008.00        840  1,008.00          0       0.00
  Kericho Hills          840  1,008.00        840  1,008.00          0       0.00
Buyers                 1,480  2,280.00        700  1,257.00       -780  -1,023.00
  Baraka Blenders          0      0.00        260    513.00       +260    +513.00
  Pwani Exports        1,480  2,280.00        440    744.00     -1,040  -1,536.00
Everyone               2,320  3,288.00      1,540  2,265.00       -780  -1,023.00

Differences for Baraka Blenders, as a buyer
Lot       From        Through     Sacks  Old rate  New rate  Sack-days     Rent  Reason
Old bill                                                             0     0.00
K101-A    2026-10-10  2026-10-30     10         -      1.80       +210  +378.00  bought on resale, was charged to Pwani Exports
K101-A    2026-10-31  2026-11-04     10         -      2.70        +50  +135.00  bought on resale, was charged to Pwani Exports
New bill                                                           260   513.00

Differences for Pwani Exports, as a buyer
Lot       From        Through     Sacks  Old rate  New rate  Sack-days      Rent  Reason
Old bill                                                         1,480  2,280.00
K101      2026-10-01  2026-10-04     40      1.20      1.80          0    +96.00  160 sack-days aged from arrival, not from the sale
K101      2026-10-05  2026-10-09     20      1.20      1.80          0    +60.00  100 sack-days aged from arrival, not from the sale
K101      2026-10-05  2026-10-14     20      1.20         -       -200   -240.00  already collected
K101      2026-10-10  2026-10-14     10      1.20      1.80          0    +30.00  50 sack-days aged from arrival, not from the sale
K101-A    2026-10-10  2026-10-14     10      1.20         -        -50    -60.00  bought on resale, now charged to Baraka Blenders
K101-A    2026-10-15  2026-11-04     10      1.80         -       -210   -378.00  bought on resale, now charged to Baraka Blenders
K101      2026-10-15  2026-10-19     20      1.80         -       -100   -180.00  already collected
K101      2026-10-20  2026-11-04     30      1.80         -       -480   -864.00  already collected
New bill                                                           440    744.00
