// The command, which is the only part of the program that reads or writes anything.
import cli
import io
import json
import system
import ./audit { find_breach }
import ./catalog { Catalog }
import ./drawing
import ./invent { CutterCount, OrderCount }
import ./outcome
import ./report
import ./simulation { simulate_workshop }
import ./workshop

// Simulates laser cutters that take over each other's unfinished parts.
type Command =
  | run(workshop: cli.FileOrDash, Run)  // simulate a workshop file, or - for standard input
  | invent(Invent)                      // print a made-up workshop file

data Run {
  seed: Int = 1,   // decides which packets are lost, repeated and delayed
  svg: cli.File?,  // also draw the sheets in this file
}

data Invent {
  seed: Int = 1,             // decides the stock, the orders and the faults
  cutters: CutterCount = 3,  // how many cutters
  orders: OrderCount = 8,    // how many orders, and how many faults
}

Command is cli.Cli

fn run(file: cli.FileOrDash, options: Run) -> u8 {
  picture = options.svg?.path()
  (contents, source) = read_input(file)
  if picture is some(path)
      and io.stat(path) is some(target)
      and source is some(input)
      and input.is_same_file(target) {
    return complain(2, "--svg would replace the workshop file")
  }

  catalog = Catalog(workshop.parse(contents))
  catalog.check_names()
  world = simulate_workshop(catalog, options.seed)
  if picture is some(path) { io.save(path, drawing.draw(outcome.sheets(world)).xml()) }
  io.write_stdout(report.report(world))

  breach = find_breach(world) else return 0
  complain(1, "the audit failed: {breach.text}")
}

// Also returns which file was read, if any, since standard input may be redirected from one.
fn read_input(file: cli.FileOrDash) -> (List<u8>, io.Stat?) {
  if file.path() is some(path) { return (io.reader(path).read_all(), io.stat(path)) }
  redirected = io.open_stdin() else return (io.read_stdin(), none)
  (redirected.read_all(), redirected.stat())
}

fn print_invented(options: Invent) -> u8 {
  shop = invent.invent(options.seed, options.cutters, options.orders)
  Console.print(json.pretty(json.encode(shop)))
  0
}

fn complain(exit_code: u8, message: Str) -> u8 {
  io.report(exit_code, "recut: {system.unquoted_line(message)}")
}

fn main() -> u8 {
  command = cli.read<Command>("recut") catch e { return cli.report(e) }
  match command {
    :run(file, options) => run(file, options) catch e {
      match e {
        workshop.Invalid(invalid) => complain(2, invalid.message)
        io.Error(failure) => complain(2, "{failure}")
      }
    }
    :invent(options) => print_invented(options)
  }
}
