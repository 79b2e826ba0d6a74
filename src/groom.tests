import ./stiffness_forms { stiffness_limit }

const two_points = `"points": [[0, 0, 0], [3, 4, 0]]`

fn groom_with(fields: Str) -> Text { `{"strands": [{"name": "a", ` + fields + "}]}" }

fn refusal_of(fields: Str) -> Text {
  _ = parse(groom_with(fields)) catch e { return "{e}" }
  "accepted"
}

test "gravity points down y, and a strand without a limit can't be stiffened" {
  groom = parse(groom_with(`"mass": 2, "stiffness": 3, ` + two_points))
  expect groom.gravity == [0.0, -9.81, 0.0]
  expect stiffness_limit(groom.strands[0]) == :uniform(3.0)
  expect length_of(groom.strands[0].points) == 5.0
}

test "a strand's limit is its max_stiffness" {
  groom = parse(groom_with(`"mass": 2, "stiffness": 3, "max_stiffness": 7, ` + two_points))
  expect stiffness_limit(groom.strands[0]) == :uniform(7.0)
}

test "numbers out of range are refused" {
  expect refusal_of(`"mass": -1, "stiffness": 1, ` + two_points)
    == `"strands[0].mass": can't be negative`
  expect refusal_of(`"mass": 1, "stiffness": 0, ` + two_points)
    == `"strands[0].stiffness": must be more than 0`
  expect refusal_of(`"mass": 1, "stiffness": 2, "max_stiffness": 1, ` + two_points)
    == `"strands[0]": has a stiffness above its max_stiffness`
  expect refusal_of(`"mass": 1, "stiffness": 1e999, ` + two_points)
    == `"strands[0].stiffness": is out of range`
  expect refusal_of(`"mass": "NaN", "stiffness": 1, ` + two_points)
    == `"strands[0].mass": must be a finite number`
}

test "points that make no chain are refused" {
  physics = `"mass": 1, "stiffness": 1, `
  expect refusal_of(physics + `"points": []`) == `"strands[0]": needs at least two points`
  expect refusal_of(physics + `"points": [[1, 2, 3]]`) == `"strands[0]": needs at least two points`
  expect refusal_of(physics + `"points": [[1, 2, 3], [1, 2, 3]]`)
    == `"strands[0]": has all of its points in one place`
  expect refusal_of(physics + `"points": [[0, 0, 0], [1e308, 0, 0], [-1e308, 0, 0]]`)
    == `"strands[0]": is too long to measure`
  expect refusal_of(physics + `"points": [[0, 0, 0], [1, 2]]`)
    == `"strands[0].points[1]": has the wrong number of items`
}

test "a misspelled field is refused" {
  expect refusal_of(`"mass": 1, "stiffness": 1, "max_stifness": 2, ` + two_points)
    == `"strands[0]": line 1: max_stifness isn't allowed here. Did you mean max_stiffness?`
}

test "mass is shared out by length" {
  points = `"points": [[0, 0, 0], [1, 0, 0], [1, 3, 0]]`
  groom = parse(groom_with(`"mass": 8, "stiffness": 1, ` + points))
  expect groom.strands[0].mass_at_each_point() == [1.0, 4.0, 3.0]
}

test "each point may have its own mass" {
  groom = parse(groom_with(`"point_masses": [0, 3], "stiffness": 1, ` + two_points))
  expect groom.strands[0].mass_at_each_point() == [0.0, 3.0]
}

test "masses that don't fit the points are refused" {
  others = `"stiffness": 1, ` + two_points
  expect refusal_of(each("", `"mass": 1, "point_masses": [1, 1], `) + others)
    == `"strands[0]": needs either mass or point_masses, and not both`
  expect refusal_of(each(`"point_masses": [], `, `"point_masses": [1, 1, 1], `) + others)
    == `"strands[0]": needs as many point_masses as points`
  expect refusal_of(`"point_masses": [1, -1], ` + others)
    == `"strands[0].point_masses[1]": can't be negative`
}

test "just the root is pinned, unless a strand asks for more" {
  (field, count) = each(("", 1), (`"pinned_points": 2, `, 2), (`"pinned_points": 2.0, `, 2))
  groom = parse(groom_with(field + `"mass": 1, "stiffness": 1, ` + two_points))
  expect groom.strands[0].pinned_count() == count
}

test "pins that don't fit the points are refused" {
  others = `"mass": 1, "stiffness": 1, ` + two_points + `, "pinned_points": `
  expect refusal_of(others + each("-1", "0", "3", "1e30"))
    == `"strands[0]": needs pinned_points from 1 to its number of points`
  expect refusal_of(others + "1.5") == `"strands[0].pinned_points": must be a whole number`
}

// The first strand has three points and gives no pins. The second has two, and pins its root.
fn pins_with_default(count: Str) -> List<Int> {
  physics = `"name": "a", "mass": 1, "stiffness": 1, `
  long = physics + `"points": [[0, 0, 0], [1, 0, 0], [2, 0, 0]]`
  short = physics + two_points + `, "pinned_points": 1`
  source = `{"pinned_points": ` + count + `, "strands": [{` + long + "}, \{" + short + "}]}"
  parse(source).strands.map(strand => strand.pinned_count())
}

test "the groom's pins go to the strands that give none, and have to fit only those" {
  expect pins_with_default("3") == [3, 1]
  expect pins_with_default(each("0", "4")) fails PinsDoNotFit { index: 0 }
  expect pins_with_default("1.5") fails json.Error { path: "pinned_points", .. }
  expect parse(`{"pinned_points": 0, "strands": []}`).strands.is_empty()
}

const two_joints = `"points": [[0, 0, 0], [0, 1, 0], [0, 2, 0]], "mass": 1, `

test "a list has to have one stiffness above 0 for each joint" {
  list = each("[]", "[3]", "[3, 3, 3]")
  expect refusal_of(two_joints + `"stiffness": ` + list)
    == `"strands[0]": needs a stiffness for each point but the tip`
  expect refusal_of(two_joints + `"stiffness": 1, "max_stiffness": ` + list)
    == `"strands[0]": needs a max_stiffness for each point but the tip`
  expect refusal_of(two_joints + `"stiffness": [1, 0]`)
    == `"strands[0].stiffness[1]": must be more than 0`
  expect refusal_of(two_joints + `"stiffness": 1, "max_stiffness": [-1, 2]`)
    == `"strands[0].max_stiffness[0]": must be more than 0`
}

test "any joint above its limit is refused, even one that can't bend" {
  fields = each(
    `"stiffness": [3, 4], "max_stiffness": [9, 3.5]`,
    `"stiffness": 4, "max_stiffness": [9, 3.5]`,
    `"stiffness": [4, 3], "max_stiffness": 3.5, "pinned_points": 2`,
  )
  expect refusal_of(two_joints + fields) == `"strands[0]": has a stiffness above its max_stiffness`
}
