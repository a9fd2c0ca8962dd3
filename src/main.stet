// The command, which is the only part of the program that reads or writes anything.
import cli
import io
import json
import system
import ./audit { find_breach }
import ./catalog { Catalog }
import ./drawing
import ./geometry { Length }
import ./invent { CutterCount, OrderCount }
import ./offcuts { Discard, discard_used_up }
import ./outcome
import ./report
import ./shift { next_shift }
import ./simulation { World, simulate_workshop }
import ./workshop { Workshop }

// Simulates laser cutters that take over each other's unfinished parts.
type Command =
  | run(workshop: cli.FileOrDash, Run)  // simulate a workshop file, or - for standard input
  | invent(Invent)                      // print a made-up workshop file

data Run {
  seed: Int = 1,        // decides which packets are lost, repeated and delayed
  svg: cli.File?,       // also draw the sheets in this file
  next: cli.File?,      // also write the next shift's workshop to this file
  min_offcut: Length?,  // with --next, discard offcuts that have no room for an MM by MM square
} where min_offcut is none or next is not none, "--min-offcut needs --next"

data Invent {
  seed: Int = 1,             // decides the stock, the orders and the faults
  cutters: CutterCount = 3,  // how many cutters
  orders: OrderCount = 8,    // how many orders, and how many faults
}

Command is cli.Cli
Run is cli.Cli { min_offcut as "--min-offcut MM" }

// An output that's refused, since it's a file that the run reads or also writes.
table Clash        | message: Str {
  picture_is_input | "--svg would replace the workshop file"
  next_is_input    | "--next would replace the workshop file"
  next_is_picture  | "--next would replace the picture"
}

fn run(file: cli.FileOrDash, options: Run) -> u8 {
  // A run that fails its audit has no next shift.
  claim before next_shift(_) { find_breach returned none }

  picture = options.svg?.path()
  next_file = options.next?.path()
  (contents, source) = read_input(file)
  check_outputs(picture, next_file, source)

  world = simulate_workshop(Catalog(workshop.parse(contents)), options.seed)
  breach = find_breach(world)
  if picture is some(path) { save_picture(world, path, next_file) }

  var next = if next_file is not none and breach is none { next_shift(world) } else { none }
  discards = options.min_offcut.map(side => discard_from(edit next, side))
  if next is some(shop) and next_file is some(path) { io.save(path, shop.file_text()) }

  io.write_stdout(report.report(world, discards))

  if breach is some(found) { complain(1, "the audit failed: {found.text}") } else { 0 }
}

fn check_outputs(picture: Path?, next_file: Path?, source: io.Stat?) {
  if would_replace(picture, source) { fail Clash.picture_is_input }
  if would_replace(next_file, source) { fail Clash.next_is_input }
  if are_one_file(next_file, picture) { fail Clash.next_is_picture }
}

fn save_picture(world: World, path: Path, next_file: Path?) {
  io.save(path, drawing.draw(outcome.sheets(world)).xml())

  // A link to a file that was missing only shows where it leads once the picture is there.
  if are_one_file(next_file, path) { fail Clash.next_is_picture }
}

// A run that has no next shift discards nothing.
fn discard_from(edit next: Workshop?, side: Length) -> List<Discard> {
  edit shop = next else return []
  discard_used_up(edit shop, side)
}

fn would_replace(output: Path?, source: io.Stat?) -> Bool {
  output is some(path)
    and io.stat(path) is some(target)
    and source is some(input)
    and input.is_same_file(target)
}

// Neither has to exist yet.
fn are_one_file(first: Path?, second: Path?) -> Bool {
  (some(a), some(b)) = (first, second) else return false
  io.is_same_file(a, b) or (io.is_within(a, b) and io.is_within(b, a))
}

// Also returns which file was read, if any, since standard input may be redirected from one.
fn read_input(file: cli.FileOrDash) -> (List<u8>, io.Stat?) {
  if file.path() is some(path) { return (io.reader(path).read_all(), io.stat(path)) }
  redirected = io.open_stdin() else return (io.read_stdin(), none)
  (redirected.read_all(), redirected.stat())
}

fn print_invented(options: Invent) -> u8 {
  shop = invent.invent(options.seed, options.cutters, options.orders)
  Console.print(json.pretty(json.encode(shop)))
  0
}

fn complain(exit_code: u8, message: Str) -> u8 {
  io.report(exit_code, "recut: {system.unquoted_line(message)}")
}

fn main() -> u8 {
  command = cli.read<Command>("recut") catch e { return cli.report(e) }
  match command {
    :run(file, options) => run(file, options) catch e {
      match e {
        workshop.Invalid(invalid) => complain(2, invalid.message)
        Clash(clash) => complain(2, clash.message)
        io.Error(failure) => complain(2, "{failure}")
      }
    }
    :invent(options) => print_invented(options)
  }
}
