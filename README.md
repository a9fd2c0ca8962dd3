# recut

This program simulates a workshop in which laser cutters cut rectangular parts for customers' orders
out of shared sheets of material. When a cutter stops halfway, the others take over its parts, even
though the network between them loses messages. You describe the cutters, the orders and what goes
wrong in a file. The program prints what happened, how each sheet was cut, which orders were
completed and what was wasted.

## A first run
In [examples/jam.json](examples/jam.json), a box needs three slats. Ada has an *offcut*, which is a
leftover sheet, and Bram has a new sheet. Ada's laser jams after a minute, and an inspector comes
round a minute later to look at the slat that it was cutting.

```json
{
  "minutes": 5,
  "cutters": [
    {"name": "Ada", "speed": 10, "sheets": [
      {"name": "strip", "material": "oak", "width": 600, "height": 20, "is_offcut": true}
    ]},
    {"name": "Bram", "speed": 10, "sheets": [
      {"name": "plank", "material": "oak", "width": 600, "height": 40}
    ]}
  ],
  "orders": [
    {"name": "box", "material": "oak", "due": 30, "parts": [
      {"name": "slat", "width": 180, "height": 20, "count": 3}
    ]}
  ],
  "faults": [{"at": 1, "node": "Ada", "kind": "jam"}],
  "inspections": [2]
}
```

Build the program and run that file, from the top of this repository:

```sh
stet build
tmp/main run examples/jam.json
```

It prints this report:

```text
== Timeline ==
0:00:02  Ada wins box/slat#1, box/slat#2, box/slat#3
           Ada offered 0.000 m2 new, done by 0:03:02
           Bram offered 0.024 m2 new, done by 0:03:02
0:01:00  Ada jams for good
0:01:00  box/slat#2 was under the laser
0:01:03  Bram wins box/slat#3
           Bram offered 0.024 m2 new, done by 0:02:23
0:02:00  box/slat#2 fails inspection
0:02:03  Bram wins box/slat#2
           Bram offered 0.000 m2 new, done by 0:03:23

== Sheets ==
strip at Ada: oak offcut, 600x20
AAAAAAAAAAAAAAAAAAxxxxxxxxxxxxxxxxxx........................
A  box/slat#1         180x20 at 0,0    credited
x  box/slat#2         180x20 at 181,0  failed inspection
.  largest free area  238x20 at 362,0

plank at Bram: oak new sheet, 600x40
AAAAAAAAAAAAAAAAAABBBBBBBBBBBBBBBBBB........................
............................................................
A  box/slat#3         180x20 at 0,0    credited
B  box/slat#2         180x20 at 181,0  credited
.  largest free area  600x19 at 0,21

== Orders ==
box: completed at 0:02:55, on time

== Scrap ==
box/slat#2 on strip, 180x20 at 181,0: failed inspection

== Awaiting inspection ==
none

== Totals at 0:05:00 ==
orders completed: 1 of 1
credited: 3 pieces, 0.011 m2
scrap: 1 piece, 0.004 m2
awaiting inspection: 0 pieces, 0.000 m2
new material: 0.024 m2
packets lost: 0 of 148
```

Both cutters offer to cut the slats, and Ada wins because her offcut takes no new material. She
finishes one before the jam, and it's *credited*, which means that it counts toward the order. Bram
takes over the third at once, and cuts the second again when Ada's fails inspection. In the map of
each sheet, a letter is a good piece, an `x` is scrap and a dot is uncut material.

## Commands
```sh
tmp/main run examples/workshop.json --seed 2
tmp/main run examples/workshop.json --svg tmp/sheets.svg
tmp/main run examples/workshop.json --next tmp/tomorrow.json --min-offcut 100
tmp/main invent --seed 7 --cutters 4 --orders 12 | tmp/main run -
```

`run` simulates one *shift*, which is a stretch of working time. It reads standard input if the file
is `-`. `--seed` decides which of the network's packets are lost, repeated or delayed, and the same
file and seed always give the same run. `--svg` also draws the sheets in a picture. `--next` and
`--min-offcut` prepare [the next shift](#the-next-shift). `invent` prints a made-up workshop file.

Every run is checked against the workshop's rules by an *audit*. The exit code is 1 if that finds a
breach, and 2 if the command or the file is wrong or a run's output can't be written. Otherwise it's
0, even if orders are still open.

## Words
- A **part** is a rectangle that was ordered, and a **piece** is what a laser cut for it. A piece is
  **good** if it was finished or has passed inspection, and **doubtful** if the laser stopped in it
  and it hasn't been inspected.
- A **matched set** is parts that must all come from one sheet, and any other part is **loose**. A
  **group** is one set or one loose part. A set is **started** once a sheet has pieces of it.
- A group gets its **credit** once one sheet has given a good piece for each of its parts.
- **Scrap** is the pieces that failed inspection, and good ones whose part was credited to another
  piece. Uncut material stays in stock.
- A **hole** is an area of a sheet that was cut away in an earlier shift. A sheet is an **offcut**
  if it's marked as one, or has been cut into.
- The **kerf** is the gap that's left between cuts. None is needed at a sheet's edge.
- A **layout** gives each of some parts a place on a sheet, and a cutter **reserves** those places
  until it has cut them or given them up. A layout's **new material** is the whole area of each new
  sheet that it breaks into. Offcuts cost nothing, and nor does a sheet that has a reservation.
- The **nodes** are the cutters and one order **desk**, which hands out the work and keeps the
  credits, since a cutter that has lost its power can't pass on its own parts.
- A group **needs a home** if it has been ordered and has to be cut, but no cutter has it. A **lot**
  is all of one order's groups that need a home, or some of them once it has been split.
- In a **call**, the desk asks the cutters for **offers** to cut a whole lot. It **awards** the lot
  to the winner as a **job**, and that cutter is then the **holder** of its groups. The job's cuts
  wait for their **turn** in the cutter's **queue**.
- **Late work** is a group that was awarded although the offer missed its order's deadline.

## How a run goes
The nodes know of each other only by messages, which are numbered and sent again until they're
confirmed.

1. The desk calls for offers on the lot of the most urgent order.
2. Each cutter packs the lot onto its offcuts and sheets, reserves the space, and says how much new
   material that takes and when it would finish. It packs around the room that it keeps for the rest
   of other started sets.
3. The best offer wins, and the other cutters free their space. A lot that nobody can cut in time
   may be halved. A group that nobody has room for is *set aside*, and called for again later.
4. A cutter saves each area as cut before the laser starts there. When it stops, its finished pieces
   are good, the one under the laser is doubtful, and the rest go back to step 1. So does the
   doubtful piece's group, if the piece fails inspection or has waited too long.
5. If a cutter isn't heard for five minutes, the desk *gives up* on it and passes its parts on. A
   part that's then cut by two cutters is credited once, and the other piece is scrap.
6. When a cutter that missed a call is heard again, what that call set aside or awarded late goes
   back to step 1, unless its holder has begun to cut it.

Packing puts the largest parts first. If that fails for a set of at most five parts, on a sheet with
at most five holes, cut areas and reservations in all, a *full search* follows, which finds a layout
if there is one. The same goes for up to five parts that a started set still lacks, on its own
sheet.

[NOTES.md](NOTES.md) has the exact rules.

## The workshop file
The file is JSON, and [examples/workshop.json](examples/workshop.json) is a larger example. Lengths
are whole millimeters and times are whole minutes, both up to 1,000,000. Only `due` may be negative,
down to -1,000,000. A field with a default, which is shown in parentheses, can be left out.

| In | Fields |
|-|-|
| the file | `cutters`, `orders`, `minutes` to simulate (480), `kerf` between parts (1), `network`, `faults` (none), and `inspections`, the times of the inspector's rounds (none) |
| `network` | `loss_percent` (0), `repeat_percent` (0), `max_delay_seconds` (1) |
| a cutter | `name`, `speed` in mm a second, `sheets` |
| a sheet | `name`, `material`, `width`, `height`, `is_offcut` (false), and the `holes` (none) and `pieces` (none) that were cut earlier, each with `x`, `y`, `width` and `height` |
| a piece | also `part`, the full name of a part that has no credit yet, and if it's doubtful, `percent_cut`, from 0 to 99 |
| an order | `name`, `material`, `due`, `arrives` (0), `credited` (none), and loose `parts` or matched `sets` or both. A set has a `name` and `parts` |
| a part | `name`, `width`, `height`, `count` (1, and at most 10,000), `can_turn` (true) |
| a fault | `at`, `node` (a cutter or `desk`), `kind`, and `minutes` until it's mended (never) |

The report gives each part and set a full name, such as `box/side#2` or `box/lid/flap`. A file in
which two would get the same one is refused, whether that comes from a repeated name, a count's
numbering or a slash.

`credited` has the full names of an order's loose parts and sets that aren't to be cut again. A file
is refused if one is repeated, or isn't that order's. It's also refused if a piece isn't of an
uncredited part, is on the wrong material, hasn't its part's size (turned only if it may be), goes
over the edge, or is within a kerf of a hole or another piece.

A `jam` stops the laser. A `power_cut` stops the node, which restarts with only what it had saved.
A node that's `offline` works on, but can't send or receive.

## The next shift
`--next NEXT` also writes the next shift's workshop file, unless the audit fails. It has a line for
each sheet, hole, piece and part, so that you can add to it by hand. If it would replace the
workshop file or the picture, the command exits with 2. The file keeps everything but these:
- Its clock starts at 0 again, so every time is `minutes` earlier. `arrives` stops at 0, and `due`
  at -1,000,000.
- Past inspections and mended faults go, so add the new shift's rounds. A fault that's still in
  force is given at minute 0, with its remaining minutes or for good.
- Completed orders go. An open order stays whole, and lists what has its credit in `credited`.
- Reservations lapse, so a sheet that was only reserved is still new.
- A good or doubtful piece of an uncredited part goes in its sheet's `pieces`. One that's still
  being cut is doubtful, as if the laser had just stopped. Every other area that a laser started on
  becomes a hole, after the old ones and in the order of cutting.

`--min-offcut MM`, from 1 to 1,000,000, also leaves the used-up offcuts out of that file, and
lists them under `== Discarded ==`, just before the report's totals. It needs `--next`, and doesn't
change the run.
- An offcut is used up if an upright MM by MM square fits nowhere on it, at least a kerf from every
  cut area. An exact fit counts, and reservations take no room. A new sheet stays, however small.
- One that still has `pieces` stays until they've become holes, so that none of them is lost.
- The other sheets keep their order, and a cutter that's left with none stays in the file.

## Known limits

### Wasted material
- After an outage of the desk, a cutter that has hundreds of messages waiting can miss the next
  call, and a new sheet is then used where its offcut would have done. It can also miss the call if
  all cutters go offline for exactly a minute.
- An overdue part goes to the first cutter to finish, even if that takes a whole sheet to save
  seconds.
- A tie on new material ignores good pieces, so a nearly finished set can be cut again elsewhere.
- No room is kept for cutting a doubtful piece again. Other work may take the only place for it, so
  a failed inspection can cost a set its sheet. The set is then cut whole on another, or stays open.
- Unless you add inspector's rounds to the next file, a piece that the shift's end stopped is cut
  again. A part that takes longer than a shift is begun anew each time.
- `--min-offcut` discards a used-up offcut even if an open order could only be cut from it.

### Late orders
- A rush order waits behind the work that a cutter has already won, and behind the halving of a
  large late order.
- The rest of a set stays with the cutter that won it, even if that's jammed for hours.
- The wait for the inspector can leave too little time to cut a part again.
- The desk has one call open at a time, which takes from two seconds to most of a simulated minute.
  Orders that come faster than that wait, however many cutters there are.
- An offer supposes that nothing stops, so work that was offered on time can still be late. It also
  supposes that its call stays open to the end. If the call closes early, a cheaper offer that would
  have been on time can be passed over as late.

### Missed layouts
- The full search is only for up to five parts of a set, among up to five holes, cut areas and
  reservations. For larger sets and busier sheets, a layout may be missed.
- Loose parts get no full search, so they can break into a new sheet where the same parts as a set
  would fit an offcut.
- A lot's groups are placed one after another, and each half of a split lot is packed with no
  thought for the next. So a tight layout can be missed, and a part can be left without room.
- Room that was kept for a started set can be found again for the rest of the shift, however busy
  the sheet gets, but the next shift has to find it afresh.

### Slow runs
- Packing is slow among thousands of scattered holes: one part among 2,000 took half a minute.
- Packing is also slow for a set of hundreds of different parts that fits nowhere.
- A file's total of parts has no limit, so a small file can ask for any amount of time and memory.
  The largest invented workshop for one cutter, with 10,000 orders, takes minutes.
- A full search mostly takes under a millisecond, but up to about half a second for a set that only
  just doesn't fit among five holes. One that fails isn't repeated while the sheet stays the same.
- The room for a started set is packed again at each call for its material. That takes about 3 ms
  for a set that lacks 5,000 parts.
- For `--min-offcut`, finding that a sheet has no room takes about a quarter of a second among
  10,000 scattered holes, and half a minute among 100,000.

## What's proved and what's tested
A rule is *proved* if the compiler has shown that it holds for every input, and *tested* if it has
only been tried on examples and on random workshops. `stet prove` checks the proofs, and
`stet test --scripts` runs the tests.

In short, it's proved that cuts never overlap, that no part is credited twice, that a set is
credited from one sheet, and that of the on-time offers which reach the desk during a call, only the
one with the least new material can win. That every order is completed in the end is only tested.

The proofs say nothing of a run that crashes. They start from the sheets, groups and deadlines that
the program made of the file, and end before anything is printed or saved. The numbers below are
those of the rules in NOTES.md. Where a rule says more than its entry here, the rest isn't proved.

### Proved
- **Overlaps (1).** A cutter has its own sheets and no others. Space that it reserves is on the
  sheet, and at least a kerf from every other reservation, hole and cut. A laser only cuts a reserved
  place, which its cutter has already saved as cut. No stop or restart forgets such an area, so
  no two of a laser's cuts on a sheet come within a kerf.
- **Layouts.** A layout's places are free, a kerf apart and of their parts' sizes. Each group gets
  one sheet for all of its parts, or for all that a started sheet lacks. A part is only left out if
  the call says that the sheet has given it, or the cutter has cut it well there or is cutting it.
  The material is right, though it isn't looked at again on a set's started sheet. A cutter reserves
  just the space for its open offer and its queue.
- **Second cuts (10).** An offer has no place for a part that its cutter has as good or is cutting,
  unless that's of a set and the place is on another sheet.
- **Credits (2, 3).** A group has either no credit, or exactly one piece credited for each of its
  parts, all from one sheet. Each is a piece of that very part, which a laser started on or the file
  gave, and which its cutter has as good. The credit is given as soon as the desk knows of every
  part from one sheet, and never changes during a run. A part can still be *cut* twice.
- **Offers (4).** An offer states the new material of its layout. Its time allows for its own cuts
  and for what's queued ahead of them, from when the cutter expects its laser to be free. That this
  expectation is right is checked on every run, and not proved. The queue is cut in order of turn,
  and work that hasn't kept a turn goes behind all of it. Which work has kept one is only tested.
- **Awards (4).** The desk keeps every offer that reaches it while the call is open. Of those, only
  the on-time one with the least new material can win, or if all are late, the first to finish.
  Unless the desk loses its power or drops the call after a silence, it waits until closing time for
  each called cutter that hasn't answered or missed a call, and an on-time offer means an award. So
  does a call's only offer, if no other cutter said that it could take any of the lot.
- **Silences.** When the desk hears anyone after a minute of hearing nobody, a call that's open gets
  no award, unless every cutter has answered it or it's already a repeat. The next call goes to
  every cutter, and stays open for its whole time unless all answer, or another silence drops it.
- **Stops (5).** A jam or a restart makes the piece under the laser doubtful, if there is one, and
  leaves every other piece as it was. The desk is sent word of that piece and of every open job.
  For the rest of the run, only an inspection changes a doubtful piece, and a good piece stays good.
- **Messages.** Whatever is lost or repeated and whichever nodes restart, a node gets the other's
  messages in order, with none skipped or repeated. A message is kept until it has arrived.
- **Steps toward completion (6).** Completion itself isn't proved, but these are:
  - A group that has no credit counts as needing to be cut, unless a doubtful piece is being waited
    for. For a piece that was stopped in this shift, that wait isn't set to run past the deadline.
  - A job stays open at its cutter until that sends word that it's over. The desk takes back the
    groups of a job that's over, or of a silent cutter.
  - Every ten seconds, a desk that's in touch with a cutter has a call open, unless all that needs
    a home was set aside in the last five minutes. A call asks for its groups' shapes and material.
- **Urgency.** A call is for the groups of just one order. None is opened while a group that's due
  sooner needs a home, unless that group has been set aside. This is only about calls: a rush order
  still waits behind the jobs that a cutter has already won.
- **Room (7).** A working cutter that's called in time for just one group makes an offer, if one of
  its sheets fits the group, or what that sheet lacks of it. If the group is unstarted and fits an
  offcut or a started sheet, the packing takes no new material. Both hold for up to five parts, on a
  sheet with at most five holes, cuts and reservations. Past that, it isn't proved that room is
  found, even for a single part. Nor is it on a sheet where the cutter has another started set down
  as needing a home, unless the group was started there too. The search always ends.
- **Setting aside (8).** A group is only set aside by a call for it that was answered, got no offer,
  and in which no cutter said that it could take that group alone. Within the limits under Room, a
  working cutter that's called in time and has room for the group does offer or say so.
- **Moving late work (9).** It isn't proved that a move never gets a part cut twice, but these are:
  - When an answered call sets a group aside or awards it late, the desk notes just which cutters
    didn't answer, so that it can call again when they're back.
  - Asking for late work back leaves it with its holder. That gives back just the groups that still
    have a cut in its queue for every part, and drops those cuts and no others. The desk then frees
    just those groups.
- **Between shifts (1, 2, 6).** These are about one change of shift, before any discarding:
  - Each sheet is still at its cutter, with its old holes.
  - Each area that a laser started on is a hole, if it failed inspection or its part has its credit.
    Otherwise it's a piece of that part, which is good just if its cutter had it as good.
  - An order that lacks a credit stays whole, and lists just what has its credit.
  - When a run starts, each hole and piece counts as cut at its cutter, and the desk has each good
    piece.
  - A run whose audit finds a breach has no next workshop worked out.
- **Discarding (6, 12).** A sheet is taken out of the next workshop just if it's an offcut, has
  no pieces, and has no place for the square a kerf from its holes, however many those are. The
  other sheets keep their order, and nothing else changes. The list that's made for the report has
  each sheet that was taken out, with its cutter, and no other. This goes by the next workshop's
  kerf and holes. That the kerf is the same as before, and that no hole is listed where nothing was
  cut, is only tested.

### Checked on every run
The audit calls none of the nodes' rules, so a mistake in one of those can't hide in it too.
- As the run goes (src/referee.stet), it works out each offer's material and time again, from the
  cutter's layout, the catalog of sheets and the real state of the laser. It compares each award
  with the offers that reached the desk, and sees that the lasers cut just what was won, at that
  pace. It passes over an offer whose cutter has already been told that the call is over.
- At the end (src/audit.stet), it compares the cuts that the lasers really made with the sheets, the
  orders, the credits and the cutters' records, and each winner with the offers that it beat. This
  is what checks that a piece which a cutter has as good was really cut through, or passed
  inspection, and that no laser cut a part again that it had finished, unless with its set on
  another sheet. The file's own pieces count as cuts, and are taken to be as far cut as it says.

A cutter also stops the run if it's asked for an offer before its last one is decided.

### Only tested
The rest is tested by examples, and by runs of random workshops with lost packets and restarts.
- **Completion.** Every order is completed in the end. Messages do get through, a cutter acts on
  each one and finishes its jobs, and a split or set-aside lot is called for again.
- **Lots.** A lot has all of its order's groups that need a home, unless it was split. It's halved
  in the right order, and a deadline never changes a lone cutter's layout of an order.
- **Work without room.** A cutter names just the groups that it would offer for alone, whatever
  their size. Work that nobody has room for costs other work only one call.
- **Late work.** A cutter's return brings back the work that was noted for it, and no other. The
  move cuts no part twice in a whole run, and work that keeps coming back doesn't shut out other
  orders. Late work that's given back keeps its turn until it's won or its cutter stops.
- **Stops.** A set is taken back when a doubtful piece that it counted on is lost. A job that counts
  on the piece under the laser stays open until that cut ends. A single stop doesn't make an order
  late while another cutter has the room, and still has the time once the wait for the inspector is
  over.
- **Kept room.** Room is kept for the started sets that need it, and is freed again.
- **Layouts.** A layout uses the right sheets, and has no spare places. For a set in a lot of
  several groups, rule 7 is only tested.
- **Chains of shifts.** Rules 1 to 3, 6 and 11 hold over a whole chain. That includes writing the
  file and reading it back, finding a part by its full name, and not cutting what's in `credited`.
- **The next file.** Its kerf, speeds, network, times and percentages are right, and it has no spare
  holes, pieces or orders. A doubtful piece in it is waited for afresh.
- **Discarding.** The command discards only when it's asked to, and by the size that it's given. It
  saves what's left, and prints each discarded sheet once, in the file's order.
- **Input and output.** The right files are refused. The sheets, groups and deadlines, which the
  nodes and the audit both go by, are those in the file. Each fault strikes the right node at the
  right time, and the report and the picture are right.

## Finding your way in the code
Everything is in src/, where a run passes through these modules in turn.

| Modules | What they do |
|-|-|
| main | It reads the command line, and does all of the reading and writing. |
| workshop, catalog | They parse the file, check it, and number its sheets and groups. |
| simulation, network | They play the clock, the lasers, the faults, the inspector and the network. |
| desk, account | They are the desk's rules, and its record of each group's pieces. |
| cutter | It is the rules that each cutter follows. |
| messages, link | They are what the nodes say to each other, and how that gets through. |
| rack, kept_room, space, search | They pack a lot onto a cutter's sheets. |
| referee, audit | They check the run, without calling the nodes' rules. |
| outcome, report, drawing | They make the report and the picture. |
| shift, offcuts | They make the next shift's file. |

A sheet and a cutter each have three types. A `Board` is a sheet as the file describes it, `Stock`
is that sheet as its cutter has it, and the `Sheet` inside that tracks which areas are cut or
reserved. A `Machine` is a cutter as the file describes it, a `Station` is what really happens to it
in a run, and the `Cutter` inside that is the node, which knows only what it's told.

Each module's tests are beside it. Whole runs are tested by subject in src/scenes/, on workshops
that are built in src/shops.tests. The scripts in test/ run the largest inputs.
