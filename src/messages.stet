// What the desk and a cutter say to each other, each over its end of a Link.
// All times are in seconds since the workshop opened.
import ./ids { CutterId, GroupId, JobId, SheetId }
import ./offers { Offer }
import ./rack { Need, Placement }

// From the desk. A call is always followed by an award or a decline before the next call.
pub type Instruction =
  | call(Call)
  | award(JobId)
  | decline
  | withdraw(GroupId)  // Don't start any more of this group. This gets no answer.
  | recall(Recall)  // If the cutter hands the group back, it answers with `recalled`.
  | reclaim(Frozen<List<LateWork>>)  // The cutter answers with `reclaimed`.

// The lists are shared, since a call can be large and is sent again until it's confirmed.
pub data Call {
  job: JobId,
  needs: Frozen<List<Need>>,
  closes_at: Int,
  started_sets: Frozen<List<StartedSet>> = Frozen.of([]),

  // The job that last won each of its groups. This is how a cutter learns whether reclaimed work
  // has been won since, and so has lost its turn.
  last_jobs: Frozen<Map<GroupId, JobId>> = Frozen.of(Map()),
}

// A set outside the call, which may have been started and may need a home. A cutter goes by its own
// pieces of it, and by its own queue if it's the holder, since the desk's news of those can be old.
pub data StartedSet {
  whole: Need,
  due: Int,
  holder: CutterId?,
  lapsed: List<Placement>,  // Its doubtful pieces that are no longer waited for.
}

// A doubtful piece on this sheet no longer counts. Hand its group back, unless the job cuts that
// from another sheet.
pub data Recall { job: JobId, group: GroupId, sheet: SheetId }

// A group of this many parts, which was awarded although it would be late. Hand it back, unless you
// have begun to cut it.
pub data LateWork { job: JobId, group: GroupId, size: Size }

// From a cutter.
pub type Report =
  | answer(JobId, Answer)
  | good(Placement)
  | doubtful(Placement)
  | rejected(Placement)
  | recalled(Recall)  // As job_over, but for just the recalled group.
  | reclaimed(List<LateWork>)  // It has cut none of these, and has freed their space.
  | job_over(JobId)  // It will cut no more of this job, and has reported all that it did cut.

// A cutter that can't take the whole lot says which of its groups it could take one at a time.
pub type Answer = offer(Offer) | refusal(takeable: List<GroupId>)
