# Reviews

## 2027-01-09, at 262e9ec

Two bugs, both after an outage that's long enough for the desk to give up on a cutter. None was
found in `--next` or `--min-offcut`.

### Tried
- 6,000 random chains of one to nine shifts, with faults, lost packets, tight stock and
  `--min-offcut`, against a separate checker. It looked at overlaps, credits, sets, carried pieces,
  which sheets go, the list of discards, and loose parts left open where there's room. All passed.
- Odd values of `--min-offcut`, outputs reached through links, a full disk, a file that's cut short
  or doubled, and names with emoji, Persian, quotes or the text of a heading.
- Orders of up to 30,000 parts, 1,000,000 holes over 200 sheets, and a shift of 1,000,000 minutes.
  Each took under ten seconds. Only large sets that fit nowhere were slow (question 8).

### Bug 1: a cutter that's back in touch cuts again what it has already finished
    {"cutters": [{"name": "A", "speed": 40, "sheets": [
       {"name": "s1", "material": "ply", "width": 2000, "height": 1010}]}],
     "orders": [{"name": "o", "material": "ply", "due": 240, "sets": [
       {"name": "wall", "parts": [{"name": "tile", "width": 100, "height": 100, "count": 100}]}]}],
     "faults": [{"at": 1, "node": "A", "kind": "offline", "minutes": 25}]}

**Right:** 100 tiles and no scrap. A is the only cutter, and its laser never stops. When it's back at
0:26:00 it has finished 77 tiles, and has hours for the rest. Finished pieces are good, and only
"the rest need a new home" (SPEC.md). NOTES.md has a started sheet's machine cut "just the rest".

**Seen:** A wins the set again at 0:26:06, and cuts tiles 35 to 78 a second time on the same sheet:
`scrap: 44 pieces, 0.440 m2`, with exit code 0. Give it two 1010x1010 sheets and 30 minutes offline,
and it cuts the whole set again on the second sheet, scrapping 93 good tiles.

### Bug 2: a cutter cuts the part under its laser twice, and the order is never completed
    {"cutters": [{"name": "A", "speed": 10, "sheets": [
       {"name": "s1", "material": "ply", "width": 1200, "height": 1200}]}],
     "orders": [{"name": "o", "material": "ply", "due": 60, "parts": [
       {"name": "door", "width": 590, "height": 590, "count": 4}]}],
     "faults": [{"at": 1, "node": "desk", "kind": "offline", "minutes": 6}]}

**Right:** the order is completed with no scrap. The sheet holds the four doors, A had reserved them
all, and no piece is spoiled (rule 6). That's what happens if the desk has a `power_cut` instead.

**Seen:** at 0:07:04 A wins door#2, which it's cutting at that moment, and cuts it again straight
afterward. Four good doors are cut, one is scrapped as surplus, and the order stays open for good:
`o/door#4: no cutter has offered room`. With a second such sheet, it breaks into that. If the doors
are also a set, it cuts all four on the second sheet and scraps two good ones.

README.md's step 5 and rule 9 allow a second cut once the desk has given up on a cutter. I count
these two as bugs all the same, since there's no other cutter: the one that makes the second piece
knows of the first when it offers.

### For the owner to decide
Each of these was seen. All but the last follow from what README.md or NOTES.md says.
1. **Should a rush order jump a cutter's queue?** With one cutter, a 50-second part that was due at
   minute 20 was three hours late, behind 400 parts that were due at minute 4,000.
2. **Should the wait for the inspector leave time to cut again?** A jam at minute 1, in a ten-minute
   part that was due at 20, made it late beside an idle cutter. The file had no inspections.
3. **Should the next shift keep the inspector's rounds?** Past ones go, so an unedited file often has
   none. A shift that ended during the third of four matched doors then cost a second sheet and three
   good doors. A part that takes longer than a shift is begun anew each time, until stock runs out.
4. **Should `--min-offcut` keep a sheet for a piece?** This is NOTES.md's open question. A full
   skeleton stays, unlisted, for as long as its set is open, even if that set fits nowhere. Yet a
   sheet goes while the same report lists its piece under `Awaiting inspection`, if that part was
   credited elsewhere.
5. **Should it keep a sheet that an open order needs?** The ticket says no. The report then shows the
   part as `with a cutter` and its only sheet as discarded, and the next shift has no room for it.
6. **Is a few seconds worth a whole sheet?** An overdue 100 mm part broke into a 2440x1220 sheet
   instead of an offcut, to finish three seconds sooner. So did one that was due at minute 1, whose
   offcut was offered for 0:01:22 and would have been done by 0:00:54. So did 1 seed in 100 when both
   cutters were offline for exactly a minute.
7. **Is the search's limit high enough?** Four 300x200 parts fit a 501x501 offcut as a set. They break
   into a full sheet if they're loose, if the set gains two 20 mm parts, or if the offcut's unused
   middle has six pinholes.
8. **Do you have matched sets of hundreds of different parts?** One that's too large for any sheet
   makes an eight-hour shift slow: 24 s for 300 parts and 90 sheets, and with 30 sheets, 72 s for
   1,000 parts and 173 s for 2,000. Those were timed with four runs at once.

## 2027-01-09, second review, at e12174b

Four more bugs, which all exit with 0. In each, the program has a good plan and swaps it for a worse
one. The code is as it was for the first review, whose bugs and questions stand, so the numbers go
on from there.

### Tried
- Small workshops in pairs that differ in one thing: a deadline, a short fault, or a change of shift.
  These aimed at split lots, moving late work, stopped sets and long queues, and found the bugs.
- 20,000 random pairs of shifts at the limits: lengths and kerfs up to 1,000,000, up to 100% loss,
  delays up to 1,000,000 seconds, no cutters, and up to 40 faults, many of no length. None panicked
  or failed its audit, each picture was valid XML, and each first shift's next file was accepted.
- Repeated, null, fractional and misspelled fields, a byte order mark, and outputs that are a device,
  a folder or a private file. Nothing was wrong.
- 5,000 different parts, on time and overdue, 10,000 parts with too little stock, and 100 sets over
  150 holed offcuts. Each took under ten seconds. Question 12 has what was slow.

### Bug 3: a tight deadline leaves an order that fits open for good
    {"cutters": [{"name": "A", "speed": 10, "sheets": [
       {"name": "s1", "material": "ply", "width": 1220, "height": 1000}]}],
     "orders": [{"name": "o", "material": "ply", "due": 10, "parts": [
       {"name": "shelf", "width": 400, "height": 280, "count": 3},
       {"name": "top", "width": 1200, "height": 700}]}]}

**Right:** the order is completed from s1, about four minutes late. There's no fault, and the only
cutter can find room for all of it (rule 6): with `"due": 60` it's completed at 0:13:52.

**Seen:** the shelves are won without the top, and are cut down the left edge, across the only place
where it could go. The shift ends with `o/top: no cutter has offered room`. Add a 2440x1220 sheet,
and it breaks into that as well: 4.197 m2 of new material instead of 1.220, to finish at 0:13:54.

NOTES.md has a late lot halved, and README.md says that a tighter layout can be missed. I count this
all the same, since the cutter does find the layout, and splitting one cutter's work gains no time.

### Bug 4: a cutter's return makes a late order four hours later
    {"cutters": [
       {"name": "A", "speed": 10, "sheets": [
         {"name": "s1", "material": "ply", "width": 2440, "height": 1220},
         {"name": "s2", "material": "ply", "width": 2440, "height": 1220}]},
       {"name": "B", "speed": 10, "sheets": [
         {"name": "g", "material": "glass", "width": 500, "height": 500}]}],
     "orders": [
       {"name": "rush", "material": "ply", "due": 5, "parts": [
         {"name": "door", "width": 500, "height": 500, "count": 2}]},
       {"name": "stock", "material": "ply", "due": 470, "parts": [
         {"name": "tile", "width": 100, "height": 100, "count": 300}]}],
     "faults": [{"at": 0, "node": "B", "kind": "offline", "minutes": 3}]}

**Right:** rush is under three minutes late, as it is if B never goes offline (0:02:06) or never comes
back (0:02:36). B has no ply, so its return should change nothing. NOTES.md has late work offered
again, but that's so that it can be done sooner.

**Seen:** A holds door#2, to be done by 0:07:35, and it's next in the queue. At 0:03:05 A wins it
again, now behind all 300 tiles: `rush: completed at 4:17:36, late by 4:12:36`. This isn't question 1,
since the rush order was called first and was ahead in the queue.

### Bug 5: a short jam or a change of shift gives a half-cut set's room away
    {"cutters": [{"name": "A", "speed": 10, "sheets": [
       {"name": "s1", "material": "ply", "width": 1210, "height": 1210},
       {"name": "s2", "material": "ply", "width": 700, "height": 700}]}],
     "orders": [
       {"name": "cab", "material": "ply", "due": 120, "sets": [{"name": "doors", "parts": [
         {"name": "door", "width": 600, "height": 600, "count": 4}]}]},
       {"name": "sign", "material": "ply", "arrives": 1, "due": 60, "parts": [
         {"name": "p", "width": 500, "height": 500}]}],
     "faults": [{"at": 8, "node": "A", "kind": "jam", "minutes": 1}],
     "inspections": [10]}

**Right:** both orders are completed on time, as they are without the jam, with the doors on s1 and
the sign on s2. The stopped door passes inspection, so nothing is spoiled and that plan still fits.
Only s1 can finish the set, and SPEC.md is about "keeping matched sets together".

**Seen:** at 0:08:03 the sign is put on s1, where a door was to go. The shift ends with
`cab/doors: no cutter has offered room`, two good doors stranded and s2 untouched. Add a 2440x1220
sheet, and it cuts all four doors from that and scraps the two: 4.441 m2 of new material instead of
1.954. No fault is needed: with no jam and `"minutes": 8`, the same happens in the `--next` file's
shift, once that's given its 480 minutes.

Each step follows NOTES.md, where a started sheet costs nothing and a started set only goes first
within its own lot. I count it since the sign gains nothing that it needs, and the set loses all.

### Bug 6: the desk's own outage still wastes a sheet, if a cutter has a long queue
    {"cutters": [
       {"name": "A", "speed": 100, "sheets": [
         {"name": "s1", "material": "ply", "width": 2440, "height": 1220, "is_offcut": true}]},
       {"name": "B", "speed": 100, "sheets": [
         {"name": "s2", "material": "ply", "width": 2440, "height": 1220}]}],
     "orders": [{"name": "tags", "material": "ply", "due": 470, "parts": [
       {"name": "tag", "width": 40, "height": 40, "count": 600}]}],
     "faults": [{"at": 1, "node": "desk", "kind": "offline", "minutes": 6}]}

**Right:** no new material, as with 500 tags or a `power_cut`. A never stops, no packet is lost, and
its offcut has room, with hours to spare. README.md promises each cutter a whole call's time to answer
after a silence, and the ticket that asked for that (7843f31) calls such a wasted sheet a fault.

**Seen:** at 0:07:32 B wins the other 566 tags with the only offer, and breaks into its full sheet:
`new material: 2.977 m2`. On the network of examples/workshop.json, 200 tags do it in 73 of the seeds
1 to 100, and 300 tags in all of them. It also happens when the desk gives up on nobody: with 1,000
tags and a 120-minute `power_cut` instead, a 100x100 part that arrives at minute 30 and is due at 470
goes to B's sheet. After a 60-minute cut, it goes to A's offcut.

### For the owner to decide
Each of these was seen. All but the last follow from what README.md or NOTES.md says.

9. **Should one late order keep the desk from all the others?** It's halved down to single parts
   before anything that's due later is called. Behind 2,000 ply tags that were due at minute 60, one
   oak sign that was due at 90 was 25 minutes late, while the only cutter with oak stood idle. On the
   example's network, 500 tags that were due at minute 5 made a sign that was due at 30 an hour late.
10. **Should the rest of a set stay with a cutter that's jammed for hours?** It counts as begun. A
    jammed for 300 minutes in the second of four doors, which passed inspection, while B was offline
    for two. The order was 4:16:21 late beside an idle B. Without B's outage, it was on time.
11. **Should good pieces count when offers tie on new material?** A jammed in tile 90 of a set of 100,
    and offered the rest for 1:08:20. B won with the whole set on its own offcut for 1:03:53, and 90
    good tiles were scrapped. The order was due at 4:00:00.
12. **Do runs this large matter?** `invent --cutters 1 --orders 10000`, which has 10,006 sheets and 83
    days, takes three and a half minutes to run. With 2,500 orders it's 10 s. One small part on a
    sheet with 10,000 scattered holes takes 20 s.
