// These tests run the real main on a simulated machine. Those of --out are in output.tests.
import json
import tasks
import server/scenarios { CommandResult, read_file, run_command, write_file }
import ./groom
import ./groom_files { column, firm_groom, fringe, groom_of, soft_groom, stalk, stalk_output }
import ./samples
import ./solver { CorrectedGroom }

// Runs a test's commands on a machine that starts with these files.
pub fn with_tool(scene: fn()) {
  scenarios.run(main, autostart: false, files: [("firm", firm_groom), ("soft", soft_groom)], scene)
}

pub const one_stable = CommandResult { stdout: "1 strand: 1 stable, 0 stiffened, 0 unstable\n" }

pub fn refusal(exit_code: u8, message: Str) -> CommandResult {
  CommandResult { exit_code, stderr: "hair-rest: {message}\n" }
}

// The tests send their output to the file a.
fn written_groom() -> CorrectedGroom {
  json.decode<CorrectedGroom>(read_file("a") else panic("there's no output"))
}

// Expects a run on this groom to exit with this code, and returns the list that it prints.
fn list_for(input: Str, exit_code: u8 = 0) -> Text {
  write_file("groom", input)
  result = run_command("groom --out a")
  expect result.exit_code == exit_code and result.stderr == ""
  result.stdout
}

// Expects a groom of one stable strand to be written like this.
fn check_rounded(input: Str, decimals: Int, expected: Str) {
  with_tool(() => {
    write_file("groom", input)
    expect run_command("groom --out a --decimals {decimals}") == one_stable
    expect read_file("a") == expected + "\n"
  })
}

// Statuses, the list and the exit code.

test "a stable groom, from a file or from standard input, exits with 0" with scenarios {
  with_tool(() => {
    expect run_command("firm -o a") == one_stable
    expect run_command("- --out b", input: firm_groom) == one_stable
    expect read_file("a") == stalk_output("stable", `"stiffness":2`)
    expect read_file("b") == read_file("a")
  })
}

test "a stiffened strand is written with its new stiffness, and exits with 0" with scenarios {
  with_tool(() => {
    input = groom_of([stalk(`"stiffness": 0.5, "max_stiffness": 1.05`)])
    stdout = """
      index  strand  status     stiffness  limit  needs
          0  stalk   stiffened  0.5        1.05   1.05
      1 strand: 0 stable, 1 stiffened, 0 unstable

      """
    expect run_command("- -o a", input: input) == CommandResult { stdout }
    expect read_file("a") == stalk_output("stiffened", `"stiffness":1.05`)
  })
}

test "an unstable strand is written with its flag, and exits with 1" with scenarios {
  with_tool(() => {
    stdout = """
      index  strand  status    stiffness  limit  needs
          0  stalk   unstable  0.5        0.5    1.11
      1 strand: 0 stable, 0 stiffened, 1 unstable

      """
    expect run_command("soft -o a") == CommandResult { exit_code: 1, stdout }
    expect read_file("a") == stalk_output("unstable", `"stiffness":0.5,"needed_stiffness":1.11`)
  })
}

test "one unstable strand is listed and exits with 1, wherever it is in the file" with scenarios {
  weak = each(0..3)
  strands = List.filled_by(3, i => {
    `"name": "s", "points": [[0, 0, 0], [0, 0, 1]], "mass": 4, "stiffness": `
      + if i == weak { "0.5" } else { "2" }
  })

  input = groom_of(strands, gravity: "[0, 0, -1]")
  with_tool(() => {
    stdout = """
      index  strand  status    stiffness  limit  needs
          {weak}  s       unstable  0.5        0.5    1.11
      3 strands: 2 stable, 0 stiffened, 1 unstable

      """
    expect run_command("- -o a", input: input) == CommandResult { exit_code: 1, stdout }

    written = written_groom()
    expect written.gravity == [0.0, 0.0, -1.0]
    expect written.strands.map(strand => strand.status)
      == List.filled_by(3, i => if i == weak { solver.Status.unstable } else { :stable })
  })
}

test "strands that share a name are both listed, even if one's need is unknown" with scenarios {
  input = groom_of([
    `"name": "twin", "points": [[0, 0, 0], [0, 1, 0]], "point_masses": [0, 1], `
      + `"stiffness": 0.4, "max_stiffness": 0.52`,
    `"name": "twin", "points": [[0, 0, 0], [100, 0, 0]], "mass": 1e+308, "stiffness": 1`,
  ])

  with_tool(() => {
    expect list_for(input, exit_code: 1) == """
      index  strand  status     stiffness  limit  needs
          0  twin    stiffened  0.4        0.52   0.52
          1  twin    unstable   1          1      unknown
      2 strands: 0 stable, 1 stiffened, 1 unstable

      """
  })
}

// Bad input.

test "bad input exits with 2, and leaves an earlier output alone" with scenarios {
  with_tool(() => {
    write_file("a", "earlier")
    expect run_command("x -o a") == refusal(2, `"x": no such file or folder`)
    expect run_command("x -o firm") == refusal(2, `"x": no such file or folder`)
    expect run_command("- -o a", input: groom_of([stalk(`"stiffness": -1`)]))
      == refusal(2, `"strands[0].stiffness": must be more than 0`)
    expect read_file("a") == "earlier"
  })
}

test "an output file isn't corrected twice" with scenarios {
  with_tool(() => {
    expect run_command("firm -o a").exit_code == 0
    refused = run_command("a -o b")
    expect refused.exit_code == 2 and refused.stdout == "" and refused.stderr.contains("strands[0]")
    expect read_file("a") == stalk_output("stable", `"stiffness":2`) and read_file("b") is none
  })
}

test "a strand that's too short for the groom's pins is refused" with scenarios {
  strands: List<Text> = [
    `"name": "long", "points": [[0, 0, 0], [0, 1, 0], [0, 2, 0], [0, 3, 0]], `
      + `"point_masses": [0, 1, 1, 1], "stiffness": 9`,
    `"name": "short", "points": [[0, 0, 0], [0, 1, 0]], "point_masses": [0, 1], "stiffness": 9`,
  ]

  with_tool(() => {
    write_file("groom", groom_of(strands, pinned_points: 3))
    expect run_command("groom --out a") == refusal(
      2,
      `"strands[1]": needs the groom's pinned_points to be from 1 to its number of points`,
    )
    expect read_file("a") is none
  })
}

test "a list that's too long, or is above its limit, exits with 2" with scenarios {
  (fields, reason) = each(
    (`"stiffness": [3, 3, 3]`, "needs a stiffness for each point but the tip"),
    (`"stiffness": [3, 4], "max_stiffness": [9, 3.5]`, "has a stiffness above its max_stiffness"),
  )

  with_tool(() => {
    write_file("groom", groom_of([column(`"name": "bad", ` + fields)]))
    expect run_command("groom --out a") == refusal(2, `"strands[0]": ` + reason)
  })
}

// Changes one byte of a valid input, or truncates the input there.
test "damaged input is refused or solved, and doesn't hang" (position: u16, new_byte: u8?) {
  var input = copy groom_of([stalk(`"stiffness": 0.5e-1, "max_stiffness": 1.5e1`)]).bytes
  index = Int(position) % input.size
  if new_byte is some(byte) { input[index] = byte } else { input.truncate(index) }
  sculpted = groom.parse(input) catch _ { return }
  count = tasks.isolated(
    limits: tasks.Limits { cpu: :total(1s), memory: 1 << 28 },
    () => solver.correct(sculpted, 5.0, 0.001).strands.size,
  )
  expect count == sculpted.strands.size
}

// Pins, and a stiffness for each joint.

test "strands take the groom's pins or their own, which are written if above 1" with scenarios {
  strands = [
    column(`"name": "held", "stiffness": 1.5`),
    column(`"name": "loose", "stiffness": 1.5, "max_stiffness": 2.1, "pinned_points": 1`),
    column(`"name": "clipped", "stiffness": 0.001, "pinned_points": 3`),
  ]

  with_tool(() => {
    write_file("groom", groom_of(strands, pinned_points: 2))
    stdout = """
      index  strand  status     stiffness  limit  needs
          1  loose   stiffened  1.5        2.1    2.1
      3 strands: 2 stable, 1 stiffened, 0 unstable

      """
    expect run_command("groom --out a") == CommandResult { stdout }
    expect written_groom().strands.map(strand => strand.pinned_points) == [2, none, 3]
  })
}

test "each free joint is raised by its torque over its own spring" with scenarios {
  with_tool(() => {
    write_file("groom", groom_of([fringe]))
    expect run_command("groom --out a") == one_stable
    expect samples.are_near(
      written_groom().strands[0].rest_points,
      [[0.0, 0.0, 0.0], [1.0, 0.0, 0.0], [1.877583, 0.479426, 0.0], [2.417885, 1.320897, 0.0]],
      1e-6,
    )
  })
}

test "a tip that's given no room isn't stiffened" with scenarios {
  quiff = column(`"name": "quiff", "stiffness": 1.5, "max_stiffness": [2.6, 1.5]`)
  with_tool(() => {
    write_file("groom", groom_of([quiff]))
    stdout = """
      index  strand  status     stiffness  limit     needs
          0  quiff   stiffened  1.5        1.5..2.6  1.5..2.6
      1 strand: 0 stable, 1 stiffened, 0 unstable

      """
    expect run_command("groom --out a") == CommandResult { stdout }
    expect written_groom().strands[0].stiffness == :listed([2.6, 1.5])
  })
}

test "a joint that can't bend keeps its stiffness, and is left out of the list" with scenarios {
  input = groom_of([
    `"name": "spike", "points": [[0, 0, 0], [0, 1, 0], [0, 2, 0], [0, 3, 0]], `
      + `"point_masses": [0, 0, 1, 1], "stiffness": [0.5, 3, 2], "max_stiffness": 3.45, `
      + `"pinned_points": 2`,
  ])

  with_tool(() => {
    write_file("groom", input)
    stdout = """
      index  strand  status     stiffness  limit  needs
          0  spike   stiffened  2..3       3.45   3.45
      1 strand: 0 stable, 1 stiffened, 0 unstable

      """
    expect run_command("groom --out a") == CommandResult { stdout }
    written = read_file("a") else panic("there's no output")
    expect written.contains(`"pinned_points":2,"stiffness":[0.5,3.45,3.45],`)

    // It's also known as an earlier output, which a piped groom may replace.
    expect run_command("- --out a", input: input) == CommandResult { stdout }
    expect read_file("a") == written
  })
}

test "a wisp with a limp and weightless tip is stable" with scenarios {
  (tip, limit) = each(("1e-21", ""), ("1e-30", `"max_stiffness": 4e-8, `))
  wisp = `"name": "wisp", "point_masses": [1.6e-7, 4.9e-7, 0], `
    + "\"stiffness\": [8e-9, {tip}], {limit}"
    + `"points": [[0, 0, 0], [0.04, 0.03, 0], [0.08, 0.03, 0]]`
  expected = `{"gravity":[0,-9.81,0],"strands":[{"name":"wisp","status":"stable",`
    + "\"point_masses\":[1.6e-7,4.9e-7,0],\"stiffness\":[8e-9,{tip}],"
    + `"rest_points":[[0,0,0],[0.016033,0.04736,0],[0.049027,0.069974,0]]}]}`
  check_rounded(groom_of([wisp], gravity: none), 6, expected)
}

// Curls, which have several shapes to settle in.

test "a coil that falls in air below 3.65e-8 gets more than that, or is flagged" with scenarios {
  coil = `"name": "coil", "mass": 1.31e-6, "stiffness": 8e-9, "points": [[0.0276, 0, 0], `
    + `[-0.0003, -0.0091, 0.0276], [-0.0275, -0.0182, -0.0005], [0.0008, -0.0274, -0.0275], `
    + `[0.0275, -0.0365, 0.001], [-0.0013, -0.0456, 0.0275]], `
    + `"max_stiffness": [LIMIT, LIMIT, 8e-9, 8e-9, 8e-9]`
  input = groom_of([coil], gravity: none)
  with_tool(() => {
    expect list_for(input.replace("LIMIT", "3.9e-8")) == """
      index  strand  status     stiffness  limit         needs
          0  coil    stiffened  8e-9       8e-9..3.9e-8  8e-9..3.9e-8
      1 strand: 0 stable, 1 stiffened, 0 unstable

      """
    expect list_for(input.replace("LIMIT", "3.5e-8"), exit_code: 1).contains("coil    unstable")
  })
}

test "a ringlet that only just falls is stiffened, or is flagged" with scenarios {
  ringlet = `"name": "ringlet", "mass": 1.7e-6, "stiffness": 1.68e-8, "points": [[0.0326, 0, 0], `
    + `[0.002, -0.0246, -0.0326], [-0.0324, -0.0492, -0.0039], [-0.0058, -0.0739, 0.0321], `
    + `[0.0317, -0.0985, 0.0077], [0.0096, -0.1231, -0.0312]]`
  with_tool(() => {
    expect list_for(groom_of([ringlet + `, "max_stiffness": 1.75e-8`], gravity: none)) == """
      index  strand   status     stiffness  limit    needs
          0  ringlet  stiffened  1.68e-8    1.75e-8  1.75e-8
      1 strand: 0 stable, 1 stiffened, 0 unstable

      """
    expect list_for(groom_of([ringlet], gravity: none), exit_code: 1).contains("ringlet  unstable")
  })
}

test "a spiral gets the least factor that holds, even if it fails at its limit" with scenarios {
  spiral = `"name": "spiral", "mass": 1.81e-6, "points": [[0.0242, 0, 0], `
    + `[0.0048, -0.0256, 0.0237], [-0.0223, -0.0511, 0.0095], [-0.0137, -0.0767, -0.0199], `
    + `[0.0168, -0.1023, -0.0174], [0.0204, -0.1278, 0.0129], [-0.0086, -0.1534, 0.0226], `
    + `[-0.0239, -0.1789, -0.0039]], "stiffness": [8e-9, 8e-9, 8e-9, 8e-9, 8e-9, 8e-9, 1.1e-8], `
    + `"max_stiffness": [SCALP, 8e-9, 8e-9, 8e-9, 8e-9, 8e-9, 1.1e-8]`
  input = groom_of([spiral], gravity: none)
  with_tool(() => {
    expect list_for(input.replace("SCALP", "1.6e-8")).contains("spiral  stiffened")
    expect written_groom().strands[0].stiffness.at(0).is_near(9.7e-9, 0.15e-9)

    expect list_for(input.replace("SCALP", "4e-8")) == """
      index  strand  status     stiffness     limit       needs
          0  spiral  stiffened  8e-9..1.1e-8  8e-9..4e-8  8e-9..1.1e-8
      1 strand: 0 stable, 1 stiffened, 0 unstable

      """
    expect written_groom().strands[0].stiffness.at(0).is_near(9.7e-9, 0.15e-9)
  })
}

// --nudge and --tolerance.

test "the tolerance is an option" with scenarios {
  with_tool(() => { expect run_command("soft -o a --tolerance 2").exit_code == 0 })
}

test "by default, a point may settle a thousandth of the strand's length away" with scenarios {
  // A stalk with stiffness k leans until k * angle = sin(angle): here by 0.00097 and by 0.00104.
  with_tool(() => {
    expect run_command("- -o a", input: groom_of([stalk(`"stiffness": 0.999999843`)])).exit_code
      == 0
    expect run_command("- -o a", input: groom_of([stalk(`"stiffness": 0.99999982`)])).exit_code == 1
  })
}

test "by default, the nudge is 5 degrees" with scenarios {
  // This one sits in so shallow a valley that a little more stiffness buys another degree.
  input = groom_of([
    `"name": "hook", "mass": 1, "stiffness": STIFFNESS, `
      + `"points": [[0, 0, 0], [0.3, -0.3, -0.6], [-0.2, -0.7, -0.4], [-0.2, -0.3, 0.5]]`,
  ])

  (softer, firmer) = (input.replace("STIFFNESS", "0.25805"), input.replace("STIFFNESS", "0.25825"))
  with_tool(() => {
    expect run_command("- -o a --nudge 4.5", input: softer).exit_code == 0
    expect run_command("- -o a", input: softer).exit_code == 1
    expect run_command("- -o a", input: firmer).exit_code == 0
    expect run_command("- -o a --nudge 5.5", input: firmer).exit_code == 1
  })
}

test "a lock that survives a small nudge can be flipped by a large one" with scenarios {
  lock = `"name": "lock", "mass": 8.6e-7, "stiffness": 8e-9, "points": [[0.073, 0.051, -0.013], `
    + `[0.113, 0.07, -0.017], [0.147, 0.043, -0.011], [0.16, 0.001, -0.007]]`
  input = groom_of([lock], gravity: none)
  with_tool(() => {
    expect run_command("- -o a", input: input).exit_code == 0
    expect run_command("- -o a --nudge 170", input: input).exit_code == 1
  })
}

test "a strand that leans within the tolerance is stable, and one beyond it isn't" with scenarios {
  upright = `"points": [[0, 0, 0], [0, 1, 0]], "point_masses": [0, 1], `
  input = groom_of([
    upright + `"name": "leans", "stiffness": 0.49`,
    upright + `"name": "droops", "stiffness": 0.48, "max_stiffness": 0.49`,
  ])

  stdout = """
    index  strand  status     stiffness  limit  needs
        1  droops  stiffened  0.48       0.49   0.49
    2 strands: 1 stable, 1 stiffened, 0 unstable

    """
  with_tool(() => {
    expect run_command("- -o a --nudge 10 --tolerance 0.4", input: input)
      == CommandResult { stdout }
  })
}

test "options at the ends of their ranges are accepted" with scenarios {
  option = each("--nudge 1e-9", "--nudge 179.9", "--tolerance 1e-6", "--tolerance 1e9")
  with_tool(() => { expect run_command("firm -o a {option}").exit_code == 0 })
}

test "options out of range exit with 2" with scenarios {
  option = each("--nudge 0", "--nudge 180", "--nudge nan", "--tolerance 0", "--tolerance -1")
  with_tool(() => {
    expect run_command("firm -o a {option}").exit_code == 2
    expect read_file("a") is none
  })
}

test "the help gives the defaults that README.md does" with scenarios {
  with_tool(() => {
    help = run_command("--help").stdout
    expect help.contains("turns each tip (5 by default)")
    expect help.contains("in strand lengths (0.001 by default)")
  })
}

// --decimals.

test "--decimals rounds the rest points" with scenarios {
  expected = `{"gravity":[0,-1,0],"strands":[{"name":"fringe","status":"stable",`
    + `"point_masses":[0,0,0,1],"pinned_points":2,"stiffness":[9,4,2],`
    + `"rest_points":[[0,0,0],[1,0,0],[1.8776,0.4794,0],[2.4179,1.3209,0]]}]}`
  check_rounded(groom_of([fringe]), 4, expected)
}

test "--decimals leaves the mass, the stiffness and the gravity alone" with scenarios {
  crop = `"name": "crop", "points": `
    + `[[0.01, 0.09, 0], [0.02, 0.1, 0], [0.035, 0.104, 0.002], [0.05, 0.1, 0.005]], `
    + `"mass": 2.9123456e-07, "stiffness": 8.1234567e-09`
  expected = `{"gravity":[0,-9.80665,0],"strands":[{"name":"crop","status":"stable",`
    + `"mass":2.9123456e-7,"stiffness":8.1234567e-9,"rest_points":[[0.01,0.09,0],`
    + `[0.019521,0.100457,-0.00004],[0.034039,0.105974,0.001904],[0.049397,0.103775,0.004953]]}]}`
  check_rounded(groom_of([crop], gravity: "[0, -9.80665, 0]"), 6, expected)
}

test "--decimals takes a tie away from zero, and writes no -0.0" with scenarios {
  ties = `"name": "ties", "mass": 0, "stiffness": 1, `
    + `"points": [[0, 0, 0], [100, 0.125, -0.00390625], [199.99609375, -0.125, 1.5]]`
  expected = `{"gravity":[0,-9.81,0],"strands":[{"name":"ties","status":"stable","mass":0,`
    + `"stiffness":1,"rest_points":[[0,0,0],[100,0.13,0],[200,-0.13,1.5]]}]}`
  check_rounded(groom_of([ties], gravity: none), 2, expected)
}

test "--decimals 0 writes whole numbers" with scenarios {
  rope = `"name": "rope", "points": [[5, -7, 0], [10005, -7, 0]], "point_masses": [0, 1], `
    + `"stiffness": 100000000`
  expected = `{"gravity":[0,-1,0],"strands":[{"name":"rope","status":"stable",`
    + `"point_masses":[0,1],"stiffness":100000000,"rest_points":[[5,-7,0],[8781,4787,0]]}]}`
  check_rounded(groom_of([rope]), 0, expected)
}

test "--decimals doesn't move a root or a pin" with scenarios {
  tail = `"name": "tail", "points": [[0.12345, 0, -0.0], [0.12345, -1.00001, 0], `
    + `[0.12345, -2.00001, 0]], "mass": 1, "stiffness": 1, "pinned_points": 2`
  expected = `{"gravity":[0,-1,0],"strands":[{"name":"tail","status":"stable","mass":1,`
    + `"pinned_points":2,"stiffness":1,`
    + `"rest_points":[[0.12345,0,-0.0],[0.12345,-1.00001,0],[0.123,-2,0]]}]}`
  check_rounded(groom_of([tail]), 3, expected)
}

test "--decimals rounds a stiffened strand, and not a flagged one" with scenarios {
  strands: List<Text> = [
    `"name": "quiff", "points": [[0, 0, 0], [0, 1, 0], [0.1, 2, 0]], "point_masses": [0, 1, 1], `
      + `"stiffness": 1.5, "max_stiffness": 2.1000001`,
    `"name": "spike", "points": [[0, 0, 0], [0, 1.23456789, 0]], "point_masses": [0, 1], `
      + `"stiffness": 0.5`,
  ]

  expected = `{"gravity":[0,-1,0],"strands":[{"name":"quiff","status":"stiffened",`
    + `"point_masses":[0,1,1],"stiffness":2.1000001,`
    + `"rest_points":[[0,0,0],[-0.02381,0.99972,0],[0.00445,2.00431,0]]},`
    + `{"name":"spike","status":"unstable","point_masses":[0,1],"stiffness":0.5,`
    + `"needed_stiffness":0.84,"rest_points":[[0,0,0],[0,1.23456789,0]]}]}`
  stdout = """
    index  strand  status     stiffness  limit      needs
        0  quiff   stiffened  1.5        2.1000001  2.1000001
        1  spike   unstable   0.5        0.5        0.84
    2 strands: 0 stable, 1 stiffened, 1 unstable

    """
  with_tool(() => {
    write_file("groom", groom_of(strands))
    expect run_command("groom --out a --decimals 5") == CommandResult { exit_code: 1, stdout }
    expect read_file("a") == expected + "\n"
  })
}

test "a strand keeps its digits unless the tolerance allows for its rounding" with scenarios {
  input = groom_of([fringe])
  with_tool(() => {
    expect run_command("- -o exact", input: input) == one_stable
    expect run_command("- -o a --decimals 1", input: input) == one_stable
    expect read_file("a") == read_file("exact")

    expect run_command("- -o a --decimals 1 --tolerance 0.1", input: input) == one_stable
    expect written_groom().strands[0].rest_points[2..] == [[1.9, 0.5, 0.0], [2.4, 1.3, 0.0]]
  })
}

test "--decimals rounds one strand though another has to keep its digits" with scenarios {
  input = groom_of([
    `"name": "tail", "points": [[0.125, 0, 0], [0.125, -100.125, 0], [0.125, -200.125, 0]], `
      + `"mass": 0, "stiffness": 1, "pinned_points": 2`,
    `"name": "stub", "points": [[0, 0, 0], [0.0625, 0, 0]], "mass": 0, "stiffness": 1`,
  ])

  expected = `{"gravity":[0,-1,0],"strands":[{"name":"tail","status":"stable","mass":0,`
    + `"pinned_points":2,"stiffness":1,`
    + `"rest_points":[[0.125,0,0],[0.125,-100.125,0],[0.13,-200.13,0]]},`
    + `{"name":"stub","status":"stable","mass":0,"stiffness":1,`
    + `"rest_points":[[0,0,0],[0.0625,0,0]]}]}`
  stdout = "2 strands: 2 stable, 0 stiffened, 0 unstable\n"
  with_tool(() => {
    expect run_command("- --out a --decimals 2", input: input) == CommandResult { stdout }
    expect read_file("a") == expected + "\n"
  })
}

test "--decimals may be 15, and is in the help" with scenarios {
  with_tool(() => {
    expect run_command("- --decimals 15 --out a", input: groom_of([fringe])) == one_stable
    expect run_command("--help").stdout.contains("--decimals N")
  })
}

test "any other --decimals exits with 2, and writes nothing" with scenarios {
  value = each("16", "2.5", "-1", "4.0", "six", "99999999999999999999", "")
  with_tool(() => {
    refused = run_command("firm --out a --decimals {value}")
    expect refused.exit_code == 2 and refused.stdout == "" and refused.stderr.contains("--decimals")
    expect read_file("a") is none
  })
}
