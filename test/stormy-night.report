The night ended at 0:11:41, with 910 of 1,002 sheets counted.

Totals
  Mayor  Okafor     282
         Lindqvist  279
         Reyes      317
         (blank)     32
  Levy   Yes        420
         No         457
         (blank)     33

Outstanding boxes
  4  rural     80 sheets  held for review
  6  overseas  12 sheets  no scanner is configured for its layout

For review
  Box 1, ticket 1 on Ash: replaced by a rescan that differs: Mayor Okafor +4, Mayor Lindqvist +3, Mayor Reyes +5, Mayor (blank) -12, Levy Yes +5, Levy No +7, Levy (blank) -12.
  Box 4, ticket 4 on Ash: held, with 79 sheets in place of 80.
  Box 4, ticket 9 on Ash: held, with 79 sheets in place of 80.
  Box 5, ticket 6 on Cedar: held, with 239 sheets in place of 240. Its sheets count by another scan.

The simulator's check
  A hand count of the counted boxes gives the same totals.
