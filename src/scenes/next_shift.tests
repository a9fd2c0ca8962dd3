// Three shifts in a row, each run from the file that --next wrote.
import server/scenarios { CommandResult, read_file, run_command, write_file }
import ../main { with_tool }

// This is written out as a user would, with the defaults left out.
const monday = """
  \{"minutes": 2, "kerf": 2,
   "cutters": [
     \{"name": "Ada", "speed": 50, "sheets": [
       \{"name": "birch", "material": "ply", "width": 1200, "height": 600}]},
     \{"name": "Bram", "speed": 50, "sheets": []}],
   "orders": [
     \{"name": "sign", "material": "ply", "due": 10,
      "parts": [\{"name": "plate", "width": 100, "height": 100}]},
     \{"name": "box", "material": "ply", "due": 20,
      "parts": [\{"name": "base", "width": 600, "height": 400}],
      "sets": [\{"name": "lid", "parts": [
        \{"name": "top", "width": 300, "height": 200},
        \{"name": "flap", "width": 300, "height": 150},
        \{"name": "strip", "width": 300, "height": 50}]}]},
     \{"name": "tray", "material": "ply", "arrives": 5, "due": 5,
      "parts": [\{"name": "floor", "width": 200, "height": 100}]}],
   "faults": [\{"at": 1, "node": "Bram", "kind": "jam", "minutes": 4}],
   "inspections": [3]}
  """

test "each shift starts where the last one ended" with scenarios {
  with_tool(() => {
    write_file("monday.json", monday)
    expect run_command("run monday.json --next tuesday.json")
      == CommandResult { exit_code: 0, stdout: monday_report }
    expect run_command("run tuesday.json --next wednesday.json")
      == CommandResult { exit_code: 0, stdout: tuesday_report }
    expect run_command("run wednesday.json")
      == CommandResult { exit_code: 0, stdout: wednesday_report }
    expect read_file("monday.json") == monday
  })
}

const monday_report = """
  == Timeline ==
  0:00:02  Ada wins sign/plate
             Ada offered 0.720 m2 new, done by 0:00:50
  0:00:04  Ada wins box/lid, box/base
             Ada offered 0.000 m2 new, done by 0:02:46
  0:01:00  Bram jams for 4 min

  == Sheets ==
  birch at Ada: ply new sheet, 1200x600
  AAAAA.........................CCCCCCCCCCCCCCC...............
  AAAAA.........................CCCCCCCCCCCCCCC...............
  AAAAA.........................CCCCCCCCCCCCCCC...............
  BBBBBBBBBBBBBBBBBBBBBBBBBBBBBBCCCCCCCCCCCCCCC...............
  BBBBBBBBBBBBBBBBBBBBBBBBBBBBBBCCCCCCCCCCCCCCC...............
  BBBBBBBBBBBBBBBBBBBBBBBBBBBBBBDDDDDDDDDDDDDDD...............
  BBBBBBBBBBBBBBBBBBBBBBBBBBBBBBDDDDDDDDDDDDDDD...............
  BBBBBBBBBBBBBBBBBBBBBBBBBBBBBBDDDDDDDDDDDDDDD...............
  BBBBBBBBBBBBBBBBBBBBBBBBBBBBBBDDDDDDDDDDDDDDD...............
  BBBBBBBBBBBBBBBBBBBBBBBBBBBBBB..............................
  BBBBBBBBBBBBBBBBBBBBBBBBBBBBBB..............................
  BBBBBBBBBBBBBBBBBBBBBBBBBBBBBB..............................
  BBBBBBBBBBBBBBBBBBBBBBBBBBBBBB..............................
  +++++++++++++++.............................................
  ............................................................
  A  sign/plate         100x100 at 0,0      credited
  B  box/base           600x400 at 0,102    credited
  C  box/lid/top        300x200 at 602,0    good, not credited yet
  D  box/lid/flap       300x150 at 602,202  being cut
  +  reserved           300x50 at 0,504
  .  largest free area  296x600 at 904,0

  == Orders ==
  sign: completed at 0:00:22, on time
  box: open, due at 0:20:00, 1 of 4 credited
    box/lid: with a cutter
  tray: open, due at 0:05:00, 0 of 1 credited
    tray/floor: not ordered yet

  == Scrap ==
  none

  == Awaiting inspection ==
  none

  == Totals at 0:02:00 ==
  orders completed: 1 of 3
  credited: 2 pieces, 0.250 m2
  scrap: 0 pieces, 0.000 m2
  awaiting inspection: 0 pieces, 0.000 m2
  new material: 0.720 m2
  packets lost: 0 of 65

  """

const tuesday_report = """
  == Timeline ==
  0:00:00  Bram jams for 3 min
  0:00:02  Ada wins box/lid
             Ada offered 0.000 m2 new, done by 0:00:56
  0:01:00  box/lid/flap fails inspection
  0:01:03  Ada wins box/lid
             Ada offered 0.000 m2 new, done by 0:02:01

  == Sheets ==
  birch at Ada: ply offcut, 1200x600
  #####.........................AAAAAAAAAAAAAAA...............
  #####.........................AAAAAAAAAAAAAAA...............
  #####.........................AAAAAAAAAAAAAAA...............
  ##############################AAAAAAAAAAAAAAA...............
  ##############################AAAAAAAAAAAAAAA...............
  ##############################xxxxxxxxxxxxxxx...............
  ##############################xxxxxxxxxxxxxxx...............
  ##############################xxxxxxxxxxxxxxx...............
  ##############################xxxxxxxxxxxxxxx...............
  ##############################DDDDDDDDDDDDDDD...............
  ##############################DDDDDDDDDDDDDDD...............
  ##############################DDDDDDDDDDDDDDD...............
  ##############################DDDDDDDDDDDDDDD...............
  CCCCCCCCCCCCCCC.............................................
  ............................................................
  A  box/lid/top        300x200 at 602,0    credited
  x  box/lid/flap       300x150 at 602,202  failed inspection
  C  box/lid/strip      300x50 at 0,504     credited
  D  box/lid/flap       300x150 at 602,354  credited
  #  old hole           100x100 at 0,0
  #  old hole           600x400 at 0,102
  .  largest free area  296x600 at 904,0

  == Orders ==
  box: completed at 0:01:33, on time
  tray: open, due at 0:03:00, 0 of 1 credited
    tray/floor: not ordered yet

  == Scrap ==
  box/lid/flap on birch, 300x150 at 602,202: failed inspection

  == Awaiting inspection ==
  none

  == Totals at 0:02:00 ==
  orders completed: 1 of 2
  credited: 3 pieces, 0.120 m2
  scrap: 1 piece, 0.045 m2
  awaiting inspection: 0 pieces, 0.000 m2
  new material: 0.000 m2
  packets lost: 0 of 68

  """

const wednesday_report = """
  == Timeline ==
  0:00:00  Bram jams for 1 min
  0:01:02  Ada wins tray/floor
             Ada offered 0.000 m2 new, done by 0:01:54 (late)

  == Sheets ==
  birch at Ada: ply offcut, 1200x600
  #####AAAAAAAAAA...............###############...............
  #####AAAAAAAAAA...............###############...............
  #####AAAAAAAAAA...............###############...............
  #############################################...............
  #############################################...............
  #############################################...............
  #############################################...............
  #############################################...............
  #############################################...............
  #############################################...............
  #############################################...............
  #############################################...............
  #############################################...............
  ###############.............................................
  ............................................................
  A  tray/floor         200x100 at 102,0    credited
  #  old hole           100x100 at 0,0
  #  old hole           600x400 at 0,102
  #  old hole           300x200 at 602,0
  #  old hole           300x150 at 602,202
  #  old hole           300x50 at 0,504
  #  old hole           300x150 at 602,354
  .  largest free area  296x600 at 904,0

  == Orders ==
  tray: completed at 0:01:26, late by 0:00:26

  == Scrap ==
  none

  == Awaiting inspection ==
  none

  == Totals at 0:02:00 ==
  orders completed: 1 of 1
  credited: 1 piece, 0.020 m2
  scrap: 0 pieces, 0.000 m2
  awaiting inspection: 0 pieces, 0.000 m2
  new material: 0.000 m2
  packets lost: 0 of 62

  """
