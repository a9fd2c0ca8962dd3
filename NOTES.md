# Notes

## Open questions
- **Should a sheet also keep room to cut a set's doubtful piece again?** Today that piece isn't
  lacking while it's waited for, so other work may take the only place for a second one. If it then
  fails, the set is cut whole on another sheet, or stays open.

## Rules that must always hold
1. No part comes within a kerf of another, or of an area that may already have been cut, or goes
   over the edge of its sheet.
2. Each ordered part is credited once, and only for a piece that's known to be good.
3. All the parts of a matched set come from one sheet.
4. Among the offers that meet the deadline, the one that uses the least new material wins.
5. When a machine stops, its finished pieces stay good, and the one under the laser is doubtful
   until it's inspected.
6. No part is forgotten: whatever messages are lost and whichever nodes restart, every order is
   completed in the end, even on a very lossy network, as long as a working machine can find room
   for it.
7. A set of at most five parts is never refused by a sheet that it fits, if that sheet has at most
   five holes, cut areas and reservations in all. Nor are up to five parts that a stopped set still
   lacks, by its own sheet.
8. A part or set is set aside only if no cutter that answered the call could take it alone.
9. Moving late work never gets a part cut twice, whatever packets are lost, unless the desk has
   given up on its holder.
10. No later shift cuts within a kerf of an area that a laser touched in an earlier one.
11. Over any chain of shifts, each ordered part is credited once, each set comes from one sheet, and
    no open part, or good piece of one, is forgotten.
12. Every file that `--next` writes is accepted by `run`.
13. A sheet that has room for the `--min-offcut` square is never discarded, however many holes it
    has.
14. The report names just the sheets that the next file has lost.
15. A cutter never offers to cut a part again that it has cut well or is cutting, unless it offers
    that part's set on another sheet.

## Other rules
- The finished pieces of a set that was stopped halfway are good, but they only count with the rest
  from the same sheet. So the machine that has that sheet may offer to cut just the rest, and any
  machine may offer the whole set on another sheet. If the set is finished elsewhere, the first
  pieces are scrap.
- While a started set needs a home, each sheet that has pieces of it keeps room for what it lacks
  there, if that's found to fit. Only the rest of a started set may take that room. For all other
  work, however urgent, it counts as reserved, also for rule 7, though the report doesn't draw it.
  It's free again once the set is won or credited.
- That room is kept from the moment that a cutter drops the set, before the desk has heard so. If a
  sheet can't keep room for all of its sets, the lot's own come first, and then the most urgent.
- No room is kept for a set whose order hasn't arrived, since that needs no home yet.
- A cutter counts its own good pieces, and the one under its laser, whether or not the desk has
  heard of them. They stay in the call and the award, but get no new place and no second cutting
  time. For a set, only those on the offered sheet count. A job that counts on the piece under the
  laser isn't over until that cut has ended or been stopped. An offer with nothing left to cut
  still counts its time from the end of the queue.
- A doubtful piece waits for the inspector for half of the time that's left to its order's deadline,
  and is cut again if it fails or that time runs out. A cutter that has won just the rest of that
  piece's set then frees its space and hands the set back, so that any machine can offer for it.
- New material is the whole area of each untouched full sheet that a layout breaks into. Offcuts,
  and sheets that are already started or booked, cost nothing.
- If a call is answered but gets no offer, the parts and sets that no answering cutter could take
  alone are all set aside, and the rest of the lot is offered again whole. If there's none to set
  aside, the lot is halved. A cutter that's jammed for good can take nothing.
- If no offer meets the deadline, the parts are offered again in two halves. A single part or set
  that can't be on time goes to the offer that finishes first. So does a whole lot that's already
  overdue, if that offer finishes within ten minutes. A late lot also goes whole to its only offer,
  if no other cutter that answered could take any of it.
- One more node, the order desk, asks for all offers and keeps the credits, since a machine that has
  lost its power can't pass on its own parts.
- An offer is for a whole lot, which is all of one order's parts that have no home. A lot is only
  split if nobody offers to cut it all in time, and not to save material. Its halves, or what's
  left once some of it is set aside, come before all other work, apart from orders that are due
  sooner.
- A lot's started sets are placed first, and then its other sets and loose parts. Each of the two
  goes from the largest whole area down, with ties as they were. A lot is put in the same order
  before it's halved, and the timeline lists each half so. For rule 7, the parts that are placed
  before a set count as reservations.
- A set goes on the smallest offcut or started sheet that's found to have room. But if only the full
  search finds that room, and the whole lot then doesn't fit or takes more new material, the cutter
  offers the layout that it finds without the search.
- Loose parts get no full search, so they can break into a full sheet where the same parts as a set
  would fit an offcut.
- Offers with equal new material go to the earlier finish, and then to the cutter that's listed
  first. Finishing exactly at the deadline is on time.
- A call is open for 30 seconds plus the network's longest round trip, and a later offer doesn't
  count. It closes early once all have answered, apart from cutters that missed a call and haven't
  been heard since. The call after a silence waits for those too.
- A cutter that the desk has given up on isn't called until it's heard again, apart from the one
  call after a silence that README.md describes. That call doesn't put off giving up on a silent
  cutter.
- A call that was made again after a silence runs to its end, even through another. Otherwise a slow
  and very lossy network could put off every award, against rule 6.
- An order's set-aside parts and sets are offered again together, five minutes after the earliest of
  them was set aside, and after other work.
- When a cutter that didn't answer a call, or wasn't called, is heard again, whatever that call set
  aside or awarded late is offered again at once, in order of urgency. The desk remembers this
  through a power cut. Late work is only called for once its holder has freed the space and said so,
  and the holder is only asked once it has confirmed the award. It may offer again.
- A cutter's second return for the same part or set waits until the desk has had nothing else to
  call for. Otherwise a very lossy network could keep other orders from being called, against
  rule 6.
- Work that was won on time stays where it is, and so does a part or set that its holder has begun.
  A job for the rest of a stopped set counts as begun. One that cuts a part or a whole set afresh
  doesn't, even if that cutter tried it before.
- A cutter does its jobs in the order that it won them. A jammed one may offer to start after its
  repair. A stop hands back all of its jobs, and not just the current one.
- But late work that's given back keeps its turn at that cutter, until any cutter wins it or that
  one stops. The cutter's offer for it counts from that turn, and if it wins, it's cut in that turn.
  A cut that has begun meanwhile is finished first, even one that began after the offer. Offers for
  other work leave no time for it while it's away.
- An offer counts its time from when the call would close, and supposes that nothing stops. So a job
  that was offered on time can still be late, and if the call closes early, a cheaper offer that
  would have been on time can be passed over as late.
- A piece takes 10 seconds, plus its outline at the cutter's speed, rounded up to a second.
- A doubtful piece passes inspection if at least 75% of its cutting time had run. The inspector
  passes over a cutter that has no power.
- An order is completed when the desk hears of its last piece, which can be later than the cut.
- Scrap is the pieces that failed inspection, and good ones whose part was credited to another
  piece. Uncut material stays in stock.
- A sheet with holes or pieces counts as an offcut. No kerf is needed at a sheet's edge.
- A power cut never damages what a node has saved, and all nodes have the same clock.

## Other rules between shifts
- A shift includes its last minute. So an inspection at `minutes` is past, a fault that ends then is
  mended, and one that strikes then is in force. Faults that overlap are each carried over.
- Only the desk's credits go in `credited`, or complete an order. A good piece that the desk hasn't
  heard of is carried over as a piece, and gets its credit when the next shift starts.
- A doubtful piece becomes a hole if its part already has its credit, and so does a piece that
  failed inspection, even if the desk hasn't heard so.
- Carried pieces were cut before this run's, so they come first among a sheet's new holes and among
  its pieces.
- The desk knows of a file's pieces from the start, with no message, even if a node has no power.
  Whatever good pieces complete is credited at 0:00:00, in the file's order, even if its order
  hasn't arrived. An order that's all in `credited` is completed at 0:00:00 too.
- A file's doubtful piece waits for the inspector afresh, as if it had been stopped at minute 0.
- What's in `credited` counts in its order's "2 of 3 credited", but not in the totals of pieces. A
  file's pieces count in both, like pieces of this run, and as cut areas for rule 7.
- Urgency and lateness count from `due`, even if that's negative.
- `--min-offcut` discards each offcut that has no room for the square when the shift ends, unless
  the next file has `pieces` on it. Such a sheet stays, and isn't listed. Any other goes even if an
  open order could only be cut from it.
- A run that fails its audit writes no next file, so its report lists no sheet as discarded.
