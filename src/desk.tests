// The bench on which each of the desk's parts is tested.
import ./geometry { Rect }
import ./ids { PartId, SheetId }
import ./messages { Answer }
import ./rack { Placement }
import ./samples { squares }

// The desk, and two cutters' ends of their links.
type Bench { desk: Desk, ends: List<Link<Report, Instruction>>, now: Int = 0 }

fn ordered(order: Int, size: Size = 1, due: Int = 1000, arrives_at: Int = 0) -> Group {
  Group { order, material: "birch", shapes: squares(0, size).shapes, arrives_at, due }
}

fn cut_from(sheet: Int, group: Int, member: Int = 0) -> Placement {
  Placement {
    part: PartId { group: GroupId(group), member },
    sheet: SheetId(sheet),
    rect: Rect { x: 100 * group, y: 100 * member, width: 100, height: 100 },
  }
}

fn Bench.new(take groups: List<Group>) -> Bench {
  Bench { desk: Desk.start(Saved(groups, 2), 0, 0), ends: [Link.new(), Link.new()] }
}

// Lets the desk act, and returns what one cutter is told.
fn Bench.told(edit self, cutter: Int) -> List<Instruction> {
  _ = @desk.tick(@now)
  @ends[cutter].receive(@desk.next_packet(CutterId(cutter), @now) else return [])
}

fn Bench.report(edit self, cutter: Int, report: Report) {
  @ends[cutter].send(report)
  packet = @ends[cutter].next_packet(@now) else panic("there's a message")
  @desk.receive(CutterId(cutter), packet, @now)
}

// Lets time pass, during which only these cutters are heard, twice a minute and at the end.
fn Bench.wait(edit self, seconds: Int, heard: [Int] = [0, 1]) {
  end = @now + seconds
  loop {
    @now = min(@now + 30, end)
    for cutter in heard { @report(cutter, :answer(JobId(-1), :refusal([]))) }
    if @now == end { return }
  }
}

// The groups in the open call.
fn Bench.lot(edit self) -> List<Int> {
  _ = @desk.tick(@now)
  (@desk.auction?.lot else []).map(id => Int(id))
}

fn Bench.reply(edit self, cutter: Int, answer: Answer) {
  expect not @lot().is_empty()
  @report(cutter, :answer(JobId(@desk.saved.job_count - 1), answer))
}

// The terms are the new area and the finishing time. With none, the cutter has no room at all.
fn Bench.answer(edit self, cutter: Int, terms: (Int, Int)?) {
  (new_area, done_at) = terms else return @reply(cutter, :refusal([]))
  @reply(cutter, :offer(Offer { cutter: CutterId(cutter), new_area, done_at }))
}

// Neither cutter offers, but each could take these groups one at a time.
fn Bench.refusals(edit self, first: [Int], second: [Int]) {
  @reply(0, :refusal(first.map(group => GroupId(group))))
  @reply(1, :refusal(second.map(group => GroupId(group))))
  _ = @desk.tick(@now)
}

fn Bench.answers(edit self, first: (Int, Int)?, second: (Int, Int)?) {
  @answer(0, first)
  @answer(1, second)
  _ = @desk.tick(@now)
}

fn Bench.holder(self, group: Int) -> Int? {
  Int((try @desk.saved.holders.get(GroupId(group))).cutter)
}
