Worker  Day         Shift  Break        Shortfall                               Premium
Ana     2027-01-04  101    first meal   late by 20m                               20.00
Ana     2027-01-05  105    first rest   missing, due 09:30 to 13:30               20.00  provisional
Ben     2027-01-05  104    first meal   missing, due 07:00 to 12:00               18.50
Cy      2027-01-04  103    first rest   short by 4m                               22.00
Cy      2027-01-04  103    first meal   interrupted, began 20:00                  22.00
Cy      2027-01-04  103    second rest  missing, due 20:00 to 2027-01-05 00:00     0.00  capped from 22.00

Worker  Premiums
Ana        40.00  of which 20.00 is provisional
Ben        18.50
Cy         44.00
Total     102.50  of which 20.00 is provisional

Still working  Shift  Since             Next break   Not before  Begin by
Ana            105    2027-01-05 09:30  first meal   09:30       14:30     if working past 14:30
Ana            105    2027-01-05 09:30  second rest  13:30       17:30     if working past 15:30
Ana            105    2027-01-05 09:30  second meal  09:30       19:30     if working past 19:30
Ana            105    2027-01-05 09:30  third rest   17:30       21:30     if working past 19:30
