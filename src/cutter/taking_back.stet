// How a cutter gives up work that it has won. The desk has three ways to take work back, and none
// of them stops the cut that's under the laser.
//
// - It withdraws a group that has its credit, or whose cutter it has given up on. It needs no
//   answer, since it no longer has that cutter down as the holder.
// - It recalls the rest of a set that can't be completed, because a doubtful piece no longer
//   counts.
// - It reclaims late work, to call for it again when another cutter is back. That work keeps its
//   turn in the queue, in case this cutter wins it again.
part of cutter

// The place in the queue of reclaimed work, and the job that it was reclaimed from.
data KeptTurn { turn: Int, job: JobId }

fn Cutter.withdraw(edit self, group: GroupId) {
  dropped = @queue.filter(cut => cut.placement.part.group == group).into_list()
  prove are_distinct(@queue.items())
  @queue.retain(cut => cut.placement.part.group != group)

  // These steps keep the proof quick.
  prove are_distinct(@queue.items() + @offered)
  prove every id: SheetId, rect: Rect {
    has_cut_at(@queue.items() + @offered, id, rect)
      == (has_cut_at(old @queue.items() + @offered, id, rect) and not has_cut_at(dropped, id, rect))
  }

  release(edit @saved.rack, dropped)
  if dropped.first() is some(cut) { @close_if_done(cut.job) }
}

// A cut that's under way is reported first, so that the desk doesn't call for its part again.
fn Cutter.obey_recall(edit self, recall: Recall) {
  claim @has_obeyed_recall(recall, old self)

  if @queue.any(cut => cut.is_elsewhere(recall)) { return }
  @withdraw(recall.group)
  if edit @current is some(current) and current.placement.part.group == recall.group {
    current.recall = recall
  } else {
    @saved.link.send(:recalled(recall))
  }
}

fn Cut.is_elsewhere(self, recall: Recall) -> Bool {
  @placement.part.group == recall.group and @placement.sheet != recall.sheet
}

// A job that has only the rest of a set finishes what this cutter began, so that stays too. The
// desk is told of them all at once, so that it can call for them in order of urgency.
fn Cutter.obey_reclaim(edit self, works: [LateWork]) {
  claim @has_obeyed_reclaim(works, old self)

  unstarted = works.filter(work => @queue.count(cut => cut.is_for(work)) == work.size)
  groups = Set.of(unstarted.map(work => work.group))
  for cut in @queue {
    group = cut.placement.part.group
    is_first_cut = groups.has(group) and @kept_turns.get(group)?.job != cut.job
    if is_first_cut {
      @kept_turns[group] = KeptTurn { turn: cut.turn, job: cut.job }
    }
  }

  @saved.link.send(:reclaimed(unstarted))
  for at, work in unstarted {
    invariant @saved.link.sent.get(old @saved.link.sent.size) == :reclaimed(unstarted)
    invariant @has_dropped(unstarted[..at], old self)

    @withdraw(work.group)
  }
}

fn Cut.is_for(self, work: LateWork) -> Bool {
  @job == work.job and @placement.part.group == work.group
}

// Reclaimed work keeps its turn until any cutter wins it. A cutter isn't told of another's awards,
// so it goes by whether the job that it gave the work back from is still the last to have won it.
fn Cutter.kept_turn(self, group: GroupId, call: Call) -> Int? {
  kept = try @kept_turns.get(group)
  is_won_since = call.last_jobs.get(group) != kept.job
  if is_won_since { none } else { kept.turn }
}

// Either the group is queued on another sheet, or no more of it is, and the desk is or will be
// told.
spec fn Cutter.has_obeyed_recall(self, recall: Recall, before: Cutter) -> Bool {
  if any cut in before.queue { cut.is_elsewhere(recall) } {
    @queue == before.queue
  } else {
    @queue.items() == before.queue.items().filter(cut => cut.placement.part.group != recall.group)
      and (@saved.link.sent.has(:recalled(recall)) or @current?.recall == recall)
  }
}

// The desk is told of just the groups that still had all of their cuts in the queue. None of those
// is left there, and every other cut is.
spec fn Cutter.has_obeyed_reclaim(self, works: [LateWork], before: Cutter) -> Bool {
  @saved.link.sent.get(before.saved.link.sent.size) is some(:reclaimed(given))
    and (every work: LateWork {
      given.has(work)
        == (works.has(work) and before.queue.items().count(cut => cut.is_for(work)) == work.size)
    })
    and @has_dropped(given, before)
}

spec fn Cutter.has_dropped(self, works: [LateWork], before: Cutter) -> Bool {
  every cut: Cut {
    @queue.items().has(cut)
      == (before.queue.items().has(cut)
        and every work in works { work.group != cut.placement.part.group })
  }
}
