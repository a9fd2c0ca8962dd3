// How pieces earn credits, and how long a doubtful one is waited for.
part of desk

// Counts a piece from an earlier shift, as if word of it had come at the very start of this one.
pub fn Saved.carry_in(edit self, piece: Placement, is_good: Bool) {
  claim identical(@links, old @links) and @groups == old @groups
  claim @carried == if is_good { old @carried + [piece] } else { old @carried }
  claim if is_good { @has_good(piece) }
  claim every at, account in @accounts {
    was = (old @accounts)[at].good
    account.good == if is_good and piece.part.group == GroupId(at) { was + [piece] } else { was }
  }

  @note_started(piece.part.group)
  if is_good {
    @carried = proof_only(@carried + [piece])
    _ = @add_good(piece, 0)
  } else {
    @add_doubtful(piece, 0)
  }
}

// Returns whether this piece has earned its group's credit.
fn Saved.add_good(edit self, piece: Placement, now: Int) -> Bool {
  proved require was_told(@links, :good(piece)) or @carried.has(piece)

  id = piece.part.group
  @accounts[Int(id)].add_good(piece)
  if not @accounts[Int(id)].is_credited() or @credited_at.has(id) { return false }
  @credited_at[id] = now
  true
}

fn Saved.add_doubtful(edit self, piece: Placement, now: Int) {
  at = Int(piece.part.group)
  @accounts[at].add_doubtful(piece, wait_until: now + (@groups[at].due - now) / 2)
  @awaited.push(piece)
}

// A job for the rest of a set can't complete it once a doubtful piece has failed, or its wait has
// run out. This is done between calls, so that every job that counts on the piece has its holder.
fn Desk.recall_short_sets(edit self, now: Int) {
  for piece in replace(edit @saved.awaited, []) {
    group = piece.part.group
    if @account(group).awaits(piece, now) {
      @saved.awaited.push(piece)
    } else if not @account(group).good.has(piece) and @saved.holders.get(group) is some(holder) {
      @send(holder.cutter, :recall(Recall { job: holder.job, group, sheet: piece.sheet }))
    }
  }
}

pub spec fn Saved.has_good(self, piece: Placement) -> Bool {
  @accounts.get(Int(piece.part.group)) is some(account) and account.good.has(piece)
}

pub spec fn was_told(links: [Link<Instruction, Report>], report: Report) -> Bool {
  any link in links { link.delivered.has(report) }
}

spec fn good_pieces(reports: [Report], group: GroupId) -> [Placement] {
  last = reports.last() else return []
  earlier = good_pieces(reports[..reports.size - 1], group)
  if last is :good(piece) and piece.part.group == group { earlier + [piece] } else { earlier }
}
