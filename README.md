# recut

Simulates a laser workshop in which machines stop halfway and others take over their parts, on a
network that loses messages. It prints what happened, each sheet's layout, the completed orders, the
scrap and the pieces that await inspection.

    stet build
    tmp/main run examples/workshop.json
    tmp/main run examples/workshop.json --seed 2 --svg tmp/sheets.svg
    tmp/main invent --seed 7 --cutters 4 --orders 12 | tmp/main run -

The same file and seed always give the same run. `invent` prints a made-up workshop. The exit code
is 0 even if orders are still open, 2 for a bad command or file, and 1 if the run fails its audit.

## How it works
The nodes are the cutters (src/cutter.stet) and an order desk (src/desk.stet). They know of each
other only by packets, which are numbered and repeated until they're confirmed (src/link.stet).

1. The desk calls for offers on the parts of the most urgent order that have no home.
2. Each cutter packs them onto its offcuts and sheets, reserves the space, and says how much new
   material that takes and when it would finish.
3. The best offer wins, and the other cutters free their space.
4. A cutter saves each area as burned before the laser starts there. When it stops, its finished
   pieces are good, the one under the laser is doubtful, and the rest go back to step 1.
5. If a cutter isn't heard for five minutes, the desk passes its parts on anyway. A part that's then
   cut twice is credited once, and the other piece is scrap.

Packing puts the largest parts first (src/space.stet). If that fails for a set of at most five parts,
on a sheet with at most five holes, cut areas and reservations in all, a full search follows, which
finds a layout if there is one (src/search.stet). The same goes for up to five parts that a stopped
set still lacks, on its own sheet. For larger sets and busier sheets, a layout may be missed.
A search mostly takes under a millisecond, but up to about half a second for a set that only just
doesn't fit among five holes. One that fails isn't repeated while the sheet stays the same.

The desk has one call open at a time, which takes from two seconds to most of a simulated minute.
Orders that come faster than that wait, however many cutters there are.

## The workshop file
It's JSON, like [examples/workshop.json](examples/workshop.json). Lengths are whole millimeters and
times are whole minutes, both up to 1,000,000. A field with a default can be left out.

| In | Fields |
|-|-|
| the file | `cutters`, `orders`, `minutes` to simulate (480), `kerf` between parts (1), `network`, `faults` (none), and `inspections`, the times of the inspector's rounds (none) |
| `network` | `loss_percent` (0), `repeat_percent` (0), `max_delay_seconds` (1) |
| a cutter | `name`, `speed` in mm a second, `sheets` |
| a sheet | `name`, `material`, `width`, `height`, `is_offcut` (false), and `holes` that were cut earlier (none), each with `x`, `y`, `width` and `height` |
| an order | `name`, `material`, `due`, `arrives` (0), and loose `parts` or matched `sets` or both. A set has a `name` and `parts` |
| a part | `name`, `width`, `height`, `count` (1, and at most 10,000), `can_turn` (true) |
| a fault | `at`, `node` (a cutter or `desk`), `kind`, and `minutes` until it's mended (never) |

A `jam` stops the laser. A `power_cut` stops the node, which restarts with only what it had saved.
A node that's `offline` works on, but can't send or receive.

## What's proved and what's tested
Proved, for every input:
- Space that a sheet reserves, or gives up to the laser, is on the sheet, and at least a kerf from
  every other reservation and from every area recorded as burned. A sheet never forgets such an
  area, and grants any space that's free by those rules.
- The free space that's worked out for a sheet leaves out no free place. If the sheet has at most
  five holes, cut areas and reservations, and up to five parts fit in that space, the packing with
  its search doesn't refuse them.
- A loose part or a set has either no credit, or exactly one piece credited for each of its parts.
  Those pieces were all reported good, and are from one sheet. The credit is given as soon as one
  sheet has given every part, and never changes.
- Of the offers that are compared, an on-time one with the least new material is chosen. If all are
  late, the first to finish is.

Only tested, by examples and by runs of invented workshops with lost packets and restarts:
- That the nodes use those rules rightly: the laser cuts only what the sheet gave up, a piece is
  reported good only if it is and for the right part, and the chosen offer gets the award.
- That a cutter tries the right sheets and keeps their free space up to date, that the search ends,
  and that the places it or the packing gives are free and of the parts' sizes. A sheet checks that
  each is free as it reserves it.
- An offer's figures for material and time. A lot's sets and loose parts are placed one after
  another, so a tighter layout of the whole lot can be missed.
- That messages arrive once and in order, that every order is completed in the end, and the output.

Checked on every run: an audit (src/audit.stet) compares the cuts that the lasers really made with
the orders, the credits and the cutters' records, and each winner with the offers that it beat.
