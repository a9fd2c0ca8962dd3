# Notes

## Open questions
The spec is a brief, so these were decided here. The owner may want another answer.

- **What happens to a matched set that was stopped halfway?** Its finished pieces are good, but they
  only count with the rest from the same sheet. So the machine that has that sheet may offer to cut
  just the rest, and any machine may offer the whole set. If the set is finished elsewhere, the
  first pieces are scrap.
- **Is a doubtful piece cut again?** Not at first. It waits for the inspector for half of the time
  that's left to its order's deadline, and is cut again if it fails or that time runs out.
- **What is "new material"?** The whole area of each untouched full sheet that a layout breaks into.
  Offcuts, and sheets that are already started or booked, cost nothing.
- **What if no offer meets the deadline?** The parts are offered again in two halves. A single part
  or set that can't be on time goes to the offer that finishes first.
- **Who passes the parts on when a machine has lost its power?** It can't do that itself, so one
  more node, the order desk, asks for all offers and keeps the credits.

## Rules that must always hold
1. No part overlaps another, or an area that may already have been cut, or the edge of its sheet.
2. Each ordered part is credited once, and only for a piece that's known to be good.
3. All the parts of a matched set come from one sheet.
4. Among the offers that meet the deadline, the one that uses the least new material wins.
5. When a machine stops, its finished pieces stay good, and the one under the laser is doubtful
   until it's inspected.
6. No part is forgotten: whatever messages are lost and whichever nodes restart, every order is
   completed in the end, as long as a working machine has room for it.
