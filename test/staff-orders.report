0:00:00 * Ash will misread its next scan
0:00:00   box 1 goes to Ash on ticket 1
0:00:00   box 2 goes to Birch on ticket 2
0:00:00   box 3 goes to Ash on ticket 3
0:01:00 * Ash's link stalls for 0:01:20
0:01:11 * staff ask to rescan box 1
0:01:11   box 1 is taken back from Ash
0:01:11   box 1 goes to Birch on ticket 4, as staff asked
0:01:15 * staff ask to move box 3 to Birch
0:01:15   the order is refused: that scanner isn't configured for its layout
0:01:31   Birch reports 60 sheets in box 2 on ticket 2: accepted
0:02:18   Ash is silent
0:02:20   Ash is ready
0:02:20   Ash reports 40 sheets in box 1 on ticket 1: accepted
0:02:20   Ash reports 40 sheets in box 1 on ticket 1: a repeat
0:02:20   Ash reports 30 sheets in box 3 on ticket 3: accepted
0:02:20   Ash reports 40 sheets in box 1 on ticket 1: a repeat
0:02:20   Ash reports 30 sheets in box 3 on ticket 3: a repeat
0:02:20   Ash reports 40 sheets in box 1 on ticket 1: a repeat
0:02:21   Ash reports 30 sheets in box 3 on ticket 3: a repeat
0:02:23   Birch reports 40 sheets in box 1 on ticket 4: accepted in place of the earlier scan
0:03:00 * Ash will skip a sheet in its next scan
0:03:00 * staff ask to divide box 2
0:03:00   box 2 is divided
0:03:00   box 2.1 goes to Ash on ticket 5, as staff asked
0:03:00   box 2.2 goes to Birch on ticket 6, as staff asked
0:03:40 * Birch loses power for 0:03:00
0:04:02   Ash reports 29 sheets in box 2.1 on ticket 5: held for review
0:04:02   box 2.1 goes to Birch on ticket 7, since its count was wrong
0:05:05   Birch is silent
0:05:05   box 2.2 is taken back from Birch
0:05:05   box 2.2 goes to Ash on ticket 8, since Birch is silent
0:05:05   box 2.1 is taken back from Birch
0:05:05   box 2.1 goes to Ash on ticket 9, since Birch is silent
0:06:00 * Ash's link is cut for 0:00:30
0:06:38   Ash reports 30 sheets in box 2.1 on ticket 9: accepted
0:06:43   Birch is ready
0:06:48   Ash reports 30 sheets in box 2.2 on ticket 8: accepted
0:07:00 * Ash now feeds 6 sheets a minute
0:07:00 * staff ask to move box 1 to Ash
0:07:00   box 1 goes to Ash on ticket 10, as staff asked
0:14:14   Ash reports 40 sheets in box 1 on ticket 10: accepted in place of the earlier scan

The night ended at 0:14:15, with 130 of 130 sheets counted.

Totals
  Levy  Yes      57
        No       71
        (blank)   2

Outstanding boxes
  None.

For review
  Box 1, ticket 1 on Ash: replaced by a rescan that differs: Levy Yes +2, Levy No +2, Levy (blank) -4.
  Box 2.1, ticket 5 on Ash: held, with 29 sheets in place of 30. Its sheets count by another scan.

Refused orders
  0:01:15 move box 3 to Birch: that scanner isn't configured for its layout

The simulator's check
  A hand count of the counted boxes gives the same totals.

Ancestry
  1      1-40   #1 Ash replaced, #4 Birch replaced, #10 Ash counted
  2      1-60   #2 Birch spare
    2.1  1-30   #5 Ash held, #9 Ash counted
    2.2  31-60  #8 Ash counted
  3      1-30   #3 Ash counted
