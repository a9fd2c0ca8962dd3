// Makes up a workshop from a seed. Every fault is mended, and every cutter can cut every order.
import random { Rng }
import ./geometry { Rect }
import ./workshop {
  Board, Fault, FaultKind, Machine, MatchedSet, Name, Order, Part, Weather, Workshop, desk_name,
}

pub type CutterCount = Int where 1 <= it <= 100
pub type OrderCount = Int where 1 <= it <= 10_000

const materials: List<Name> = ["birch", "walnut"]

// The orders and faults come during a busy time, which is followed by this long to catch up.
const quiet_minutes = 120

pub fn invent(seed: Int, cutter_count: CutterCount, order_count: OrderCount) -> Workshop {
  var rng = random.new(seed)
  orders_each = order_count.ceil_div(cutter_count)

  // With many cutters, it's the desk that sets the pace.
  busy_minutes = max(12 * orders_each, 2 * order_count)

  cutters = List.filled_by(cutter_count, at => machine(edit rng, "C{at + 1}", 2 + orders_each / 2))
  orders = List.filled_by(order_count, at => order(edit rng, "order{at + 1}", busy_minutes))
  faults = List.filled_by(order_count, _ => fault(edit rng, cutters, busy_minutes))
  minutes = busy_minutes + quiet_minutes
  Workshop {
    minutes,
    kerf: rng.between(0, 3),
    network: Weather {
      loss_percent: rng.between(0, 60),
      repeat_percent: rng.between(0, 30),
      max_delay_seconds: rng.between(1, 8),
    },
    cutters,
    orders: orders.sorted_by(order => order.arrives),
    faults: faults.sorted_by(fault => fault.at),
    inspections: List.filled_by(minutes / 20, round => 20 * (round + 1)),
  }
}

fn machine(edit rng: Rng, name: Str, full_sheets_each: Int) -> Machine {
  var sheets = List<Board>()
  for material in materials {
    for number in 1..=full_sheets_each {
      width = 300 * rng.between(4, 5)
      sheets.push(Board { name: "{name}-{material}{number}", material, width, height: 800 })
    }

    sheets.push(Board {
      name: "{name}-{material}-offcut",
      material,
      width: rng.between(400, 900),
      height: rng.between(300, 500),
      is_offcut: true,
      holes: [Rect { x: rng.between(0, 250), y: rng.between(0, 200), width: 150, height: 100 }],
    })
  }

  Machine { name, speed: rng.between(10, 30), sheets }
}

fn order(edit rng: Rng, take name: Name, busy_minutes: Int) -> Order {
  arrives = rng.below(busy_minutes)
  Order {
    name,
    material: materials[rng.below(materials.size)],
    arrives,
    due: arrives + rng.between(5, 60),
    parts: List.filled_by(rng.between(1, 3), at => part(edit rng, "panel{at + 1}")),
    sets: List.filled_by(rng.between(0, 1), _ => MatchedSet {
      name: "set",
      parts: [part(edit rng, "front"), part(edit rng, "side")],
    }),
  }
}

fn part(edit rng: Rng, take name: Name) -> Part {
  Part {
    name,
    width: 10 * rng.between(6, 35),
    height: 10 * rng.between(6, 25),
    count: rng.between(1, 3),
    can_turn: rng.chance(0.7),
  }
}

fn fault(edit rng: Rng, cutters: [Machine], busy_minutes: Int) -> Fault {
  at = rng.below(busy_minutes)
  kind = FaultKind.all[rng.below(FaultKind.all.size)]

  // The desk is struck as often as one cutter is.
  struck = rng.below(if kind is :jam { cutters.size } else { cutters.size + 1 })
  Fault { at, node: cutters.get(struck)?.name else desk_name, kind, minutes: rng.between(0, 12) }
}
