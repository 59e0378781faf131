# ballots

Simulates election night in an invented county. Scanners count numbered batches of paper ballots,
and report over a network that delays, loses and repeats messages. When one jams, goes silent or
falls behind, a central node moves or divides its boxes, even though a result for them may still be
on its way. It then prints the totals, the outstanding boxes and what needs a person's review.

## Running it
Build it with `stet release`, which writes out/main.

    out/main run scenarios/stormy-night.txt
    out/main run scenarios/stormy-night.txt --until 3m
    out/main run scenarios/staff-orders.txt --log --ancestry
    out/main invent --seed 7 --scanners 6 --batches 80 | out/main run - --seed 7

- `--seed N` decides the ballots' marks and the network's luck. The same seed gives the same night.
- `--until TIME` stops a night that isn't over by then. It's 12h by default.
- `--log` prints all that happened, with a `*` beside the scenario's own events.
- `--ancestry` shows each batch's parts and scans. Batch 12 divides into 12.1 and 12.2, and so on. A
  good scan is *spare* if the box's parts, or a box that it came from, count in its place.

It exits with 0 when it has printed a report, whatever that says, and with 2 for a bad option or
scenario. [test/stormy-night.report](test/stormy-night.report) is what the first example prints. A
report ends with the simulator's own hand count, which shows mistakes that no node could see.

## Scenarios
Each line is one of these, and `#` starts a comment. A name is one word, and is declared before it's
used. Times look like `45s`, `10m` or `1h30m`, and count from the start of the night.

| Line | Meaning |
|-|-|
| `contest NAME CANDIDATE...` | A contest. Each sheet picks one candidate, or is blank. |
| `layout NAME CONTEST...` | A ballot layout, and the contests on it. |
| `scanner NAME SPEED LAYOUT...` | A scanner, its sheets a minute, and the layouts it's configured for. |
| `batch NUMBER LAYOUT SHEETS [actual SHEETS]` | A line of the intake record, and what's really in the box if that differs. |
| `delay LEAST MOST` | How long a message takes. It's 1s to 5s by default. |
| `loss PERCENT`, `repeats PERCENT` | How many messages are lost, or sent twice. None are by default. |
| `at TIME jam SCANNER LENGTH` | It stops feeding, and says so. |
| `at TIME outage SCANNER LENGTH` | It loses power. Its finished results survive. |
| `at TIME speed SCANNER SPEED` | It feeds at this speed from now on. |
| `at TIME misfeed SCANNER` | Its next scan skips a sheet. |
| `at TIME misread SCANNER` | Its next scan reads every tenth sheet as blank. |
| `at TIME cut SCANNER LENGTH` | Messages on its link are lost. |
| `at TIME stall SCANNER LENGTH` | Messages on its link are held back until the stall ends. |
| `at TIME rescan BOX`, `at TIME divide BOX`, `at TIME move BOX SCANNER` | An order from staff. |

## How it works
Every trip of a box to a scanner has a numbered ticket, so the central node can tell a rescan from a
delayed first scan. It records every result against its box, and works out the tally from that record.

| Part | In src/ |
|-|-|
| What counts | labels, scans, ledger, tally |
| The central node | central, orders, watch, tickets |
| A scanner | scanner |
| The simulated world | night, network, messages, paper, scenario, county |
| The command | main, parser, invent, report, history |

NOTES.md has the rules in detail.

## What's proved
Whatever results are recorded, in whatever order:
- Every sheet in the intake record is in exactly one box that's counted or outstanding, and the totals
  are the sum of the counted boxes' accepted scans.
- A batch and its own subdivisions never both count.
- Of a box's scans with the right sheet count, the one with the latest ticket stands whole, and a
  repeated result changes nothing. A scan of a divided box gives way exactly when its parts cover it.
- A result with the wrong sheet count never counts. It's held, and is on the list for review.

It's also proved that every ticket is for a scanner that's configured for the box's layout.

## What's only tested
- That the central node records each result against the right box, and that the simulated staff
  carry a box to the scanner on its ticket.
- That the count finishes, with totals equal to a hand count, through generated jams, outages, staff
  orders and bad networks. Invented nights are also checked a sheet at a time.
- When boxes are moved or divided, how scanners and the network behave, and finding rescans whose
  votes differ.
- Reading scenarios and printing reports. A script runs a night of four million sheets.

That a box isn't sent out while it's already out, or divided, is checked at run time on every ticket.
