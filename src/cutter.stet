// The rules that each laser cutter follows.
import ./geometry { Rect }
import ./ids { CutterId, GroupId, JobId, SheetId }
import ./link { Link, Packet }
import ./messages { Call, Instruction, Report }
import ./offers { Offer }
import ./rack { Placement, Rack }

// The time to position the head and pierce the sheet, for each piece.
const setup_seconds = 10

pub type Speed = Int where 1 <= it <= 1_000_000  // Millimeters of outline each second.
pub type Quality = being_cut | good | doubtful | rejected
pub data Piece { placement: Placement, quality: Quality }

// What survives a power cut. It's written before a packet leaves or the laser starts.
pub type Saved {
  pub readonly rack: Rack,
  pub readonly pieces: List<Piece> = [],
  link: Link<Report, Instruction> = Link.new(),
  open_jobs: List<JobId> = [],
}

pub type Cutter {
  id: CutterId,
  speed: Speed,
  pub readonly saved: Saved,
  offered: List<Cut> = [],  // Reserved for the offer that the desk hasn't decided on yet.
  queue: Deque<Cut> = Deque(),
  current: Cut? = none,
  free_at: Int? = 0,  // When the current cut or repair ends. It's none if there will be no repair.
}
  // The rack has one reservation for each cut that's offered or queued, and no others.
  claim holds_room_for(@saved.rack, @queue.items() + @offered)

data Cut { job: JobId, placement: Placement }

pub fn cutting_seconds(rect: Rect, speed: Speed) -> Int {
  setup_seconds + rect.perimeter().ceil_div(speed)
}

pub fn Saved.new(take rack: Rack) -> Saved { Saved { rack } }

// Switches a cutter on, for the first time or after a power cut.
pub fn Cutter.start(id: CutterId, speed: Speed, take saved: Saved) -> Cutter {
  saved.hand_back()
  Cutter { id, speed, saved }
}

// The laser has stopped. The piece under it is doubtful, and all the rest go back to the desk.
pub fn Cutter.stop(edit self, repaired_at: Int?) {
  @saved.hand_back()
  @offered = []
  @queue = Deque()
  @current = none
  @free_at = repaired_at
}

fn Saved.hand_back(edit self) {
  if edit @pieces.last() is some(piece) and piece.quality is :being_cut {
    piece.quality = :doubtful
    @link.send(:doubtful(piece.placement))
  }

  for job in replace(edit @open_jobs, []) { @link.send(:job_over(job)) }
  @rack.release_all()
}

pub fn Cutter.next_packet(edit self, now: Int) -> Packet<Report>? { @saved.link.next_packet(now) }

pub fn Cutter.receive(edit self, packet: Packet<Instruction>, now: Int) {
  for instruction in @saved.link.receive(packet) {
    match instruction {
      :call(call) => if now < call.closes_at { @answer(call, now) }
      :award(job) => @accept(job)
      :decline => release(edit @saved.rack, replace(edit @offered, []))
      :withdraw(group) => @withdraw(group)
    }
  }
}

fn Cutter.answer(edit self, call: Call, now: Int) {
  offer = @make_offer(call, now)
  @saved.link.send(:answer(call.job, offer))
}

fn Cutter.make_offer(edit self, call: Call, now: Int) -> Offer? {
  require @offered.is_empty()

  queue_ends_at = max(now, try @free_at) + @queue.map(cut => @seconds_for(cut)).sum()
  layout = try @saved.rack.plan(call.needs)
  prove every placement in layout.placements {
    not @saved.rack.is_reserved(placement.sheet, placement.rect)
  }

  @saved.rack.reserve_all(layout.placements)
  @offered = layout.placements.map(placement => Cut { job: call.job, placement })
  prove are_distinct(@offered)
  prove are_distinct(@queue.items())
  prove every cut in @offered {
    not has_cut_at(@queue.items(), cut.placement.sheet, cut.placement.rect)
  }

  done_at = max(queue_ends_at, call.closes_at) + @offered.sum(cut => @seconds_for(cut))
  Offer { cutter: @id, new_area: layout.new_area, done_at }
}

fn Cutter.seconds_for(self, cut: Cut) -> Int { cutting_seconds(cut.placement.rect, @speed) }

// If the cutter has stopped since its offer, nothing is reserved, and the job is over at once.
fn Cutter.accept(edit self, job: JobId) {
  for at, cut in @offered {
    invariant @queue.items() == old @queue.items() + @offered[..at]

    @queue.push_back(cut)
  }

  @offered = []
  prove @queue.items() + @offered == old @queue.items() + old @offered
  @saved.open_jobs.push(job)
  @close_if_done(job)
}

fn Cutter.withdraw(edit self, group: GroupId) {
  dropped = @queue.filter(cut => cut.placement.part.group == group).into_list()
  prove are_distinct(@queue.items())
  @queue.retain(cut => cut.placement.part.group != group)
  release(edit @saved.rack, dropped)
  if dropped.first() is some(cut) { @close_if_done(cut.job) }
}

fn release(edit rack: Rack, cuts: [Cut]) {
  proved require are_distinct(cuts)
  proved require every cut in cuts { rack.is_reserved(cut.placement.sheet, cut.placement.rect) }
  claim every id: SheetId, rect: Rect {
    rack.is_reserved(id, rect)
      == ((old rack).is_reserved(id, rect) and not has_cut_at(cuts, id, rect))
  }

  for at, cut in cuts {
    invariant every id: SheetId, rect: Rect {
      rack.is_reserved(id, rect)
        == ((old rack).is_reserved(id, rect) and not has_cut_at(cuts[..at], id, rect))
    }

    rack.release(cut.placement)
  }
}

fn Cutter.close_if_done(edit self, job: JobId) {
  if @current?.job == job or @queue.any(cut => cut.job == job) { return }
  @saved.open_jobs.retain(open => open != job)
  @saved.link.send(:job_over(job))
}

// Returns where the laser should cut now, if it's free and has work.
pub fn Cutter.start_cut(edit self, now: Int) -> Placement? {
  if @current is not none or now < try @free_at { return none }

  cut = try @queue.pop_front()
  @saved.rack.burn(cut.placement)
  @saved.pieces.push(Piece { placement: cut.placement, quality: :being_cut })
  @current = cut
  @free_at = now + @seconds_for(cut)
  cut.placement
}

pub fn Cutter.finish_cut(edit self) {
  cut = @current.take() else panic("only a cut that was started can finish")
  @saved.pieces[@saved.pieces.size - 1].quality = :good
  @saved.link.send(:good(cut.placement))
  @close_if_done(cut.job)
}

// The inspector gives a verdict on each doubtful piece.
pub fn Cutter.inspect(edit self, is_sound: fn(Placement) -> Bool) {
  for edit piece in @saved.pieces {
    if piece.quality is not :doubtful { continue }
    if is_sound(piece.placement) {
      piece.quality = :good
      @saved.link.send(:good(piece.placement))
    } else {
      piece.quality = :rejected
      @saved.link.send(:rejected(piece.placement))
    }
  }
}

spec fn holds_room_for(rack: Rack, cuts: [Cut]) -> Bool {
  are_distinct(cuts)
    and every id: SheetId, rect: Rect { rack.is_reserved(id, rect) == has_cut_at(cuts, id, rect) }
}

spec fn are_distinct(cuts: [Cut]) -> Bool {
  cuts.all_distinct(cut => (cut.placement.sheet, cut.placement.rect))
}

spec fn has_cut_at(cuts: [Cut], id: SheetId, rect: Rect) -> Bool {
  any cut in cuts { cut.placement.is_at(id, rect) }
}
