# Reviews

## 2027-01-09, at 262e9ec

Two bugs, both after an outage that's long enough for the desk to give up on a cutter. None was
found in `--next` or `--min-offcut`.

### Tried
- 6,000 random chains of one to nine shifts, with faults, lost packets, tight stock and
  `--min-offcut`, against a separate checker. It looked at overlaps, credits, sets, carried pieces,
  which sheets go, the list of discards, and loose parts left open where there's room. All passed.
- Odd values of `--min-offcut`, outputs reached through links, a full disk, a file that's cut short
  or doubled, and names with emoji, Persian, quotes or the text of a heading.
- Orders of up to 30,000 parts, 1,000,000 holes over 200 sheets, and a shift of 1,000,000 minutes.
  Each took under ten seconds. Only large sets that fit nowhere were slow (question 8).

### Bug 1: a cutter that's back in touch cuts again what it has already finished
    {"cutters": [{"name": "A", "speed": 40, "sheets": [
       {"name": "s1", "material": "ply", "width": 2000, "height": 1010}]}],
     "orders": [{"name": "o", "material": "ply", "due": 240, "sets": [
       {"name": "wall", "parts": [{"name": "tile", "width": 100, "height": 100, "count": 100}]}]}],
     "faults": [{"at": 1, "node": "A", "kind": "offline", "minutes": 25}]}

**Right:** 100 tiles and no scrap. A is the only cutter, and its laser never stops. When it's back at
0:26:00 it has finished 77 tiles, and has hours for the rest. Finished pieces are good, and only
"the rest need a new home" (SPEC.md). NOTES.md has a started sheet's machine cut "just the rest".

**Seen:** A wins the set again at 0:26:06, and cuts tiles 35 to 78 a second time on the same sheet:
`scrap: 44 pieces, 0.440 m2`, with exit code 0. Give it two 1010x1010 sheets and 30 minutes offline,
and it cuts the whole set again on the second sheet, scrapping 93 good tiles.

### Bug 2: a cutter cuts the part under its laser twice, and the order is never completed
    {"cutters": [{"name": "A", "speed": 10, "sheets": [
       {"name": "s1", "material": "ply", "width": 1200, "height": 1200}]}],
     "orders": [{"name": "o", "material": "ply", "due": 60, "parts": [
       {"name": "door", "width": 590, "height": 590, "count": 4}]}],
     "faults": [{"at": 1, "node": "desk", "kind": "offline", "minutes": 6}]}

**Right:** the order is completed with no scrap. The sheet holds the four doors, A had reserved them
all, and no piece is spoiled (rule 6). That's what happens if the desk has a `power_cut` instead.

**Seen:** at 0:07:04 A wins door#2, which it's cutting at that moment, and cuts it again straight
afterward. Four good doors are cut, one is scrapped as surplus, and the order stays open for good:
`o/door#4: no cutter has offered room`. With a second such sheet, it breaks into that. If the doors
are also a set, it cuts all four on the second sheet and scraps two good ones.

README.md's step 5 and rule 9 allow a second cut once the desk has given up on a cutter. I count
these two as bugs all the same, since there's no other cutter: the one that makes the second piece
knows of the first when it offers.

### For the owner to decide
Each of these was seen. All but the last follow from what README.md or NOTES.md says.
1. **Should a rush order jump a cutter's queue?** With one cutter, a 50-second part that was due at
   minute 20 was three hours late, behind 400 parts that were due at minute 4,000.
2. **Should the wait for the inspector leave time to cut again?** A jam at minute 1, in a ten-minute
   part that was due at 20, made it late beside an idle cutter. The file had no inspections.
3. **Should the next shift keep the inspector's rounds?** Past ones go, so an unedited file often has
   none. A shift that ended during the third of four matched doors then cost a second sheet and three
   good doors. A part that takes longer than a shift is begun anew each time, until stock runs out.
4. **Should `--min-offcut` keep a sheet for a piece?** This is NOTES.md's open question. A full
   skeleton stays, unlisted, for as long as its set is open, even if that set fits nowhere. Yet a
   sheet goes while the same report lists its piece under `Awaiting inspection`, if that part was
   credited elsewhere.
5. **Should it keep a sheet that an open order needs?** The ticket says no. The report then shows the
   part as `with a cutter` and its only sheet as discarded, and the next shift has no room for it.
6. **Is a few seconds worth a whole sheet?** An overdue 100 mm part broke into a 2440x1220 sheet
   instead of an offcut, to finish three seconds sooner. So did one that was due at minute 1, whose
   offcut was offered for 0:01:22 and would have been done by 0:00:54. So did 1 seed in 100 when both
   cutters were offline for exactly a minute.
7. **Is the search's limit high enough?** Four 300x200 parts fit a 501x501 offcut as a set. They break
   into a full sheet if they're loose, if the set gains two 20 mm parts, or if the offcut's unused
   middle has six pinholes.
8. **Do you have matched sets of hundreds of different parts?** One that's too large for any sheet
   makes an eight-hour shift slow: 24 s for 300 parts and 90 sheets, and with 30 sheets, 72 s for
   1,000 parts and 173 s for 2,000. Those were timed with four runs at once.
