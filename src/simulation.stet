// The world around the nodes: the clock, the network, the lasers, the faults and the inspector.
// The nodes learn about each other only from packets.
import random
import ./catalog { Carried, Catalog }
import ./cutter { Cutter, Piece, Quality, Speed, cutting_seconds }
import ./desk { Award, Decision, Desk }
import ./ids { CutterId, GroupId, PartId, SheetId }
import ./link { Packet, are_in_step }
import ./messages { Instruction, Report }
import ./network { Network }
import ./rack { Placement }
import ./referee { Referee, Scene }
import ./workshop { Fault, desk_name }

// A piece passes inspection if the laser had done this much of its work.
const sound_percent = 75

// The end of an outage that's never mended.
const never_mended = Int.max_value()

pub type World {
  pub readonly catalog: Catalog,
  pub readonly now: Int = 0,
  pub readonly desk: Desk,
  desk_outages: Outages = Outages {},
  pub readonly stations: List<Station>,
  pub readonly to_desk: Network<ToDesk>,
  pub readonly to_cutters: Network<ToCutter>,
  pub readonly diary: List<Entry> = [],
  pub readonly referee: Referee,
}
  // Whatever is lost and whichever nodes restart, each node has been given the start of what the
  // other sent it, once and in order.
  claim @desk.saved.links.size == @stations.size
  claim every at, station in @stations {
    station.id == CutterId(at) and are_in_step(@desk.saved.links[at], station.cutter.saved.link)
  }

  claim every post: ToDesk {
    not @to_desk.carries(post) or is_from_cutter(post, @stations)
  }
  claim every post: ToCutter { not @to_cutters.carries(post) or is_from_desk(post, @desk) }

  // What the desk had as good from the start, so did a cutter.
  claim every placement in @desk.saved.carried { was_good(@stations, placement) }

// A packet, and the cutter that it's from or for.
pub type ToDesk = (CutterId, Packet<Report>)
pub type ToCutter = (CutterId, Packet<Instruction>)

// A cutter's place in the world: its Cutter, which is the node and knows only what it's told, and
// what really happens to it. It's made from the file's Machine.
pub type Station {
  pub readonly id: CutterId,
  speed: Speed,
  pub readonly cutter: Cutter,
  outages: Outages = Outages {},
  pub readonly burns: List<Burn> = [],
}
  // The laser only ever cuts where its cutter has already saved a piece, and so a burned area.
  claim @burns.size == @cutter.saved.pieces.size
  claim every at, burn in @burns { burn.placement == @cutter.saved.pieces[at].placement }

  claim every method {
    @id == old @id and @cutter.saved.link.has_only_sent(old @cutter.saved.link)
  }

// What a laser really did, whatever any node believes.
pub data Burn {
  placement: Placement,
  started_at: Int,
  seconds: Int,
  state: BurnState,
  is_carried: Bool = false,  // It was cut in an earlier shift, so its times mean nothing.
}

pub type BurnState = running | finished | stopped(percent: Int)

pub data Entry { at: Int, event: Event }

pub type Event =
  | fault(Fault)
  | interrupted(Placement)
  | restarted(node: Text)
  | inspected(Placement, is_sound: Bool)
  | decided(Decision)

data Outages { jammed_until: Int = 0, offline_until: Int = 0, off_until: Int? = none }

fn Outages.add(edit self, fault: Fault) {
  end = fault.minutes.map(minutes => (fault.at + minutes) * 60) else never_mended
  match fault.kind {
    :jam => @jammed_until = max(@jammed_until, end)
    :offline => @offline_until = max(@offline_until, end)
    :power_cut => @off_until = max(@off_until else end, end)
  }
}

fn Outages.is_on(self) -> Bool { @off_until is none }
fn Outages.can_talk(self, now: Int) -> Bool { @is_on() and now >= @offline_until }

fn Outages.repaired_at(self) -> Int? {
  if @jammed_until == never_mended { none } else { @jammed_until }
}

// Returns whether the power has just come back.
fn Outages.restore_power(edit self, now: Int) -> Bool {
  is_back = @off_until == now
  if is_back { @off_until = none }
  is_back
}

pub fn Burn.is_sound(self) -> Bool {
  match @state {
    :running => false
    :finished => true
    :stopped(percent) => percent >= sound_percent
  }
}

// How much of its work the laser has done, rounded down.
pub fn Burn.percent_cut(self, now: Int) -> Int {
  match @state {
    :running => 100 * (now - @started_at) / @seconds
    :finished => 100
    :stopped(percent) => percent
  }
}

// Runs a workshop to its last minute. The same catalog and seed always give the same world.
pub fn simulate_workshop(take catalog: Catalog, seed: Int) -> World {
  var world = World(catalog, seed)
  world.step()
  while world.now < world.catalog.shop.minutes * 60 {
    world.now += 1
    world.step()
  }

  world
}

fn World.new(take catalog: Catalog, seed: Int) -> World {
  // The desk has each of the file's good pieces from the start, and nothing has been sent for it.
  claim every carried in catalog.carried {
    carried.percent_cut is not none or result.desk.saved.has_good(carried.placement)
  }

  claim every station in result.stations { station.cutter.saved.link.is_new() }

  shop = catalog.shop
  stations = List.filled_by(shop.cutters.size, at => Station(catalog, CutterId(at)))
  var saved = desk.Saved(catalog.groups, stations.size)
  for carried in catalog.carried {
    prove stations[Int(catalog.owner(carried.placement.sheet))].cutter.saved.carried.has(Piece {
      placement: carried.placement,
      quality: quality_of(carried),
    })

    saved.carry_in(carried.placement, is_good: quality_of(carried) is :good)
  }

  World {
    desk: Desk.start(saved, round_trip(catalog), 0),
    referee: Referee(stations.size),
    stations,
    to_desk: Network.new(shop.network, random.stream(seed, 0)),
    to_cutters: Network.new(shop.network, random.stream(seed, 1)),
    catalog,
  }
}

// Its laser made the pieces that are on its sheets before the shift began.
fn Station.new(catalog: Catalog, id: CutterId) -> Station {
  claim result.id == id and result.cutter.saved.link.is_new()

  // Its cutter has each of those pieces, and each hole, as an area that's been cut.
  claim every carried in catalog.carried {
    piece = Piece { placement: carried.placement, quality: quality_of(carried) }
    catalog.owner(carried.placement.sheet) != id
      or (result.cutter.saved.carried.has(piece) and result.cutter.saved.pieces.has(piece))
  }

  claim every at, (owner, board) in catalog.boards {
    every hole in board.holes {
      owner != id or result.cutter.saved.rack.is_burned(SheetId(at), hole)
    }
  }

  var saved = cutter.Saved(catalog.rack(id)), burns = List<Burn>()
  for carried in catalog.carried {
    invariant saved.is_idle() and saved.link.is_new()

    placement = carried.placement
    if catalog.owner(placement.sheet) != id { continue }
    saved.carry_in(Piece { placement, quality: quality_of(carried) })
    state = carried.percent_cut.map(percent => BurnState.stopped(percent)) else :finished
    burns.push(Burn { placement, started_at: 0, seconds: 0, state, is_carried: true })
  }

  speed = catalog.shop.cutters[Int(id)].speed
  Station { id, speed, cutter: Cutter.start(id, speed, saved), burns }
}

fn quality_of(carried: Carried) -> Quality {
  if carried.percent_cut is none { :good } else { :doubtful }
}

fn round_trip(catalog: Catalog) -> Int { 2 * catalog.shop.network.max_delay_seconds }

// One second.
fn World.step(edit self) {
  for edit station in @stations { station.finish_burn(@now) }

  if @now % 60 == 0 {
    minute = @now / 60
    for fault in @catalog.shop.faults.filter(fault => fault.at == minute) { @strike(fault) }
    @restart_nodes()
    if @catalog.shop.inspections.any(round => round == minute) { @inspect() }
  }

  @deliver_packets()
  if @desk_outages.is_on() { @run_desk() }
  for edit station in @stations {
    burn = station.start_burn(@now) else continue
    @referee.see_cut(@catalog, station.id, burn.placement, burn.seconds)
  }

  @send_packets()
}

fn World.run_desk(edit self) {
  var made: Award? = none
  for decision in @desk.tick(@now) {
    if decision is :award(award) { made = award }
    @note(:decided(decision))
  }

  @referee.see_desk(made, @desk.open_job())
}

fn World.note(edit self, take event: Event) { @diary.push(Entry { at: @now, event }) }

fn World.strike(edit self, fault: Fault) {
  @note(:fault(fault))
  if fault.node == desk_name { return @desk_outages.add(fault) }

  at = @catalog.shop.cutters.find_where(machine => machine.name == fault.node)
    else panic("a fault's node is checked when it's read")
  if fault.kind is not :offline { @referee.see_stop(CutterId(at)) }
  if @stations[at].strike(fault, @now) is some(placement) { @note(:interrupted(placement)) }
}

// Returns the piece that was under the laser, if the fault stopped it.
fn Station.strike(edit self, fault: Fault, now: Int) -> Placement? {
  @outages.add(fault)
  if fault.kind is :offline { return none }
  if @outages.is_on() { @cutter.stop(@outages.repaired_at()) }

  edit burn = try @burns.last()
  if burn.state is not :running { return none }
  burn.state = :stopped(burn.percent_cut(now))
  burn.placement
}

// Each node is built anew from what it saved.
fn World.restart_nodes(edit self) {
  if @desk_outages.restore_power(@now) {
    @desk = Desk.start(@desk.saved, round_trip(@catalog), @now)
    @referee.forget_call()
    @note(:restarted(desk_name))
  }

  for edit station in @stations {
    if not station.outages.restore_power(@now) { continue }
    station.cutter = Cutter.start(station.id, station.speed, station.cutter.saved)
    if @now < station.outages.jammed_until { station.cutter.stop(station.outages.repaired_at()) }
    @diary.push(Entry { at: @now, event: :restarted(@catalog.cutter_name(station.id)) })
  }
}

// A verdict is entered at the cutter, so one without power is passed over.
fn World.inspect(edit self) {
  for edit station in @stations {
    if not station.outages.is_on() { continue }
    station.cutter.inspect(placement => {
      is_sound = station.burns.any(burn => burn.placement == placement and burn.is_sound())
      @diary.push(Entry { at: @now, event: :inspected(placement, is_sound) })
      is_sound
    })
  }
}

fn Station.start_burn(edit self, now: Int) -> Burn? {
  if not @outages.is_on() { return none }
  placement = try @cutter.start_cut(now)
  if now < @outages.jammed_until { panic("a cutter waits for its repair") }
  seconds = cutting_seconds(placement.rect, @speed)
  burn = Burn { placement, started_at: now, seconds, state: :running }
  @burns.push(burn)
  burn
}

fn Station.scene(self, now: Int) -> Scene {
  burn_ends_at = if @burns.last() is some(burn) and burn.state is :running {
    burn.started_at + burn.seconds
  } else {
    now
  }

  free_at = @outages.repaired_at().map(repaired_at => max(repaired_at, burn_ends_at))
  Scene { cutter: @id, offered: @cutter.offered_layout(), free_at }
}

fn Station.finish_burn(edit self, now: Int) {
  edit burn = @burns.last() else return
  if burn.state is :running and now == burn.started_at + burn.seconds {
    burn.state = :finished
    @cutter.finish_cut()
  }
}

fn World.deliver_packets(edit self) {
  for_desk = @to_desk.arrivals(@now)
  for (from, packet) in for_desk {
    invariant every post in for_desk { is_from_cutter(post, @stations) }

    if not @desk_outages.can_talk(@now) { continue }
    @desk.receive(from, packet, @now)
    @referee.see_reports(from, packet, @now)
  }

  for_cutters = @to_cutters.arrivals(@now)
  for (to, packet) in for_cutters {
    invariant every post in for_cutters { is_from_desk(post, @desk) }

    edit station = @stations[Int(to)]
    if not station.outages.can_talk(@now) { continue }
    station.cutter.receive(packet, @now)
    @referee.see_instructions(@catalog, packet, station.scene(@now))
  }
}

fn World.send_packets(edit self) {
  for edit station in @stations {
    if station.outages.can_talk(@now) and station.cutter.next_packet(@now) is some(packet) {
      @to_desk.send((station.id, packet), @now)
    }

    if @desk_outages.can_talk(@now) and @desk.next_packet(station.id, @now) is some(packet) {
      @to_cutters.send((station.id, packet), @now)
    }
  }
}

spec fn was_good(stations: [Station], placement: Placement) -> Bool {
  any station in stations {
    station.cutter.saved.carried.has(Piece { placement, quality: :good })
  }
}

spec fn is_from_cutter(post: ToDesk, stations: [Station]) -> Bool {
  stations.get(Int(post.0)) is some(station) and post.1.is_from(station.cutter.saved.link)
}

spec fn is_from_desk(post: ToCutter, desk: Desk) -> Bool {
  desk.saved.links.get(Int(post.0)) is some(link) and post.1.is_from(link)
}

// Every credit is for a piece of that very part, which a laser cut and its cutter has as good.
pub proof fn only_good_pieces_are_credited(world: World) {
  claim every group, account in world.desk.saved.accounts {
    every member, placement in account.credited {
      placement.part == PartId { group: GroupId(group), member }
        and any station in world.stations { station.has_made(placement) }
    }
  }
}

spec fn Station.has_made(self, placement: Placement) -> Bool {
  @cutter.saved.pieces.has(Piece { placement, quality: :good })
    and any burn in @burns { burn.placement == placement }
}

// No two cuts that a laser makes on a sheet come within a kerf of each other.
pub proof fn no_cuts_overlap(station: Station) {
  claim every j, burn in station.burns {
    every i in 0..j {
      station.cutter.saved.rack.keeps_apart(burn.placement, station.burns[i].placement)
    }
  }
}
