# Notes

README.md explains the words that are used here.

## Rules that must always hold
1. No part comes within a kerf of another, or of an area that may already have been cut in this
   shift or an earlier one. None goes over the edge of its sheet.
2. Over any chain of shifts, each ordered part is credited once, and only for a piece that's known
   to be good.
3. Over any chain of shifts, all the parts of a matched set come from one sheet.
4. Among the offers that meet the deadline, the one that uses the least new material wins.
5. When a machine stops, its finished pieces stay good, and the one under the laser is doubtful
   until it's inspected.
6. No part is forgotten: whatever messages are lost and whichever nodes restart, every order is
   completed in the end, even on a very lossy network, as long as a working machine can find room
   for it. No change of shift loses an open part, or a good piece of one.
7. A set of at most five parts is never refused by a sheet that it fits, if that sheet has at most
   five holes, cut areas and reservations in all. Nor are up to five parts that a stopped set still
   lacks, by its own sheet.
8. A part or set is set aside only if no cutter that answered the call could take it alone.
9. Moving late work never gets a part cut twice, whatever packets are lost, unless the desk has
   given up on its holder.
10. A cutter never offers to cut a part again that it has cut well or is cutting, unless it offers
    that part's set on another sheet.
11. Every file that `--next` writes is accepted by `run`.
12. A sheet that has room for the `--min-offcut` square is never discarded, however many holes it
    has, and the report names just the sheets that the next file has lost.

## Other rules

### Calls and awards
- **Length of a call.** A call is open for 30 seconds plus the network's longest round trip, and a
  later offer doesn't count. It closes early once all have answered, apart from cutters that missed
  a call and haven't been heard since.
- **Times.** An offer counts its time from when the call would close or the queue would end,
  whichever is later, even if it has nothing left to cut. A jammed cutter counts from its repair,
  and one that's jammed for good can take nothing. Finishing exactly at the deadline is on time.
  Urgency and lateness count from `due`, even if that's negative.
- **Ties.** Offers with equal new material go to the earlier finish, and then to the cutter that's
  listed first.
- **Splitting a lot.** A lot is only split if nobody offers to cut it all in time, and never to save
  material. Its halves, or what's left of it, come before all other work, apart from orders that
  are due sooner.
  - If the call is answered but gets no offer, the groups that no answering cutter could take alone
    are set aside, and the rest is called for again whole. If there's none to set aside, the lot is
    halved.
  - If every offer is late, the lot is halved, or else goes whole to the offer that finishes first.
    It goes whole if it's a single group, if it's already overdue and that offer finishes within ten
    minutes, or if that's the only offer and no other cutter that answered could take any of it.
  - A lot is put in the order of placing before it's halved, and the timeline lists each half so.
- **Set-aside work.** An order's set-aside groups are called for again together, five minutes after
  the earliest of them was set aside, and after other work.
- **Silences.** The desk doesn't call a cutter that it has given up on until that's heard again. But
  when it hears anyone after a minute or more of hearing nobody, it may have been the one that was
  cut off. So its next call goes to every cutter, and stays open for its whole time unless all
  answer. That call doesn't put off giving up on a silent cutter. A call that was open is dropped
  and made again, unless all have answered it. The repeat runs to its end, even through another
  silence, or a slow and very lossy network could put off every award, against rule 6.
- **Late work and a cutter's return.** When a cutter that didn't answer a call, or wasn't called, is
  heard again, whatever that call set aside or awarded late is called for again at once, in order of
  urgency. The desk remembers this through a power cut.
  - The holder of late work is only asked for it once it has confirmed the award, and the work is
    only called for once the holder has freed the space and said so. The holder may offer again.
  - Work that was won on time stays where it is, and so does a group that its holder has begun. A
    job for the rest of a stopped set counts as begun. One that cuts a part or a whole set afresh
    doesn't, even if that cutter tried it before.
  - Late work that's given back keeps its turn at that cutter, until any cutter wins it or that one
    stops. The cutter's offer for it counts from that turn, and if it wins, it's cut in that turn. A
    cut that has begun meanwhile is finished first, even one that began after the offer. Offers for
    other work leave no time for it while it's away.
  - A cutter's second return for the same group waits until the desk has had nothing else to call
    for. Otherwise a very lossy network could keep other orders from being called, against rule 6.

### Layouts
- **Order of placing.** A lot's started sets are placed first, and then its other groups. Each of
  the two goes from the largest whole area down, with ties as they were. For rule 7, the parts that
  are placed before a set count as reservations.
- **Choice of sheet.** A set goes on the smallest offcut or started sheet that's found to have room.
  But if only the full search finds that room, and the whole lot then doesn't fit or takes more new
  material, the cutter offers the layout that it finds without the search.
- **Started sets.** The good pieces of a started set only count with the rest from the same sheet.
  So the cutter that has that sheet may offer to cut just the rest, and any cutter may offer the
  whole set on another sheet. If the set is finished elsewhere, the first pieces are scrap.
- **Kept room.** While a started set needs a home, each sheet that has pieces of it keeps room for
  what it lacks there, if that's found to fit. Only the rest of a started set may take that room.
  For all other work, however urgent, it counts as reserved, also for rule 7, though the report
  doesn't draw it.
  - It's kept from the moment that a cutter drops the set, before the desk has heard so, and is free
    again once the set is won or credited. None is kept for a set whose order hasn't arrived.
  - If a sheet can't keep room for all of its sets, the lot's own come first, and then the most
    urgent.
- **A cutter's own pieces.** A cutter counts its good pieces, and the one under its laser, whether
  or not the desk has heard of them. They stay in the call and the award, but get no new place and
  no second cutting time. For a set, only those on the offered sheet count. A job that counts on the
  piece under the laser isn't over until that cut has ended or been stopped.

### Cutting and inspection
- A cutter does its jobs in the order that it won them, apart from late work that kept its turn. A
  stop hands back all of its jobs, and not just the current one.
- A piece takes 10 seconds, plus its outline at the cutter's speed, rounded up to a second.
- A doubtful piece passes inspection if at least 75% of its cutting time had run. The inspector
  passes over a cutter that has no power.
- A doubtful piece is waited for during half of the time that's left to its order's deadline. If it
  fails or that time runs out, a cutter that has won just the rest of that piece's set frees its
  space and hands the set back, so that any cutter can offer for it.
- An order is completed when the desk hears of its last piece, which can be later than the cut.
- A power cut never damages what a node has saved, and all nodes have the same clock.

### Between shifts
- A shift includes its last minute. So an inspection at `minutes` is past, a fault that ends then is
  mended, and one that strikes then is in force. Faults that overlap are each carried over.
- Only the desk's credits go in `credited`, or complete an order. A good piece that the desk hasn't
  heard of is carried over as a piece, and gets its credit when the next shift starts. A piece that
  failed inspection becomes a hole, even if the desk hasn't heard so.
- Carried pieces were cut before this run's, so they come first among a sheet's new holes and among
  its pieces.
- The desk knows of a file's pieces from the start, with no message, even if a node has no power.
  Whatever good pieces complete is credited at 0:00:00, in the file's order, even if its order
  hasn't arrived. An order that's all in `credited` is completed at 0:00:00 too. A doubtful piece is
  waited for afresh, as if it had been stopped at minute 0.
- What's in `credited` counts in its order's "2 of 3 credited", but not in the totals of pieces. A
  file's pieces count in both, like pieces of this run, and as cut areas for rule 7.
- A run that fails its audit writes no next file, so its report lists no sheet as discarded.
