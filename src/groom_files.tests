// Grooms as JSON, for the tests that run the command. A strand is given as the text of its fields.

pub fn groom_of(strands: [Text], gravity: Str? = "[0, -1, 0]", pinned_points: Int? = none) -> Text {
  var fields = List<Text>()
  if gravity is some(vector) { fields.push(`"gravity": ` + vector) }
  if pinned_points is some(count) { fields.push(`"pinned_points": ` + "{count}") }
  fields.push(`"strands": [` + strands.map(strand => "\{{strand}}").join(", ") + "]")
  "\{{fields.join(", ")}}"
}

// One upright segment, which stands if its stiffness is over 1.
pub fn stalk(fields: Str) -> Text {
  `"name": "stalk", "points": [[1, 2, 3], [1, 3, 3]], "mass": 4, ` + fields
}

pub const firm_groom = groom_of([stalk(`"stiffness": 2`)])
pub const soft_groom = groom_of([stalk(`"stiffness": 0.5`)])

// The file that's written for a groom of one stalk.
pub fn stalk_output(status: Str, stiffness: Str) -> Text {
  `{"gravity":[0,-1,0],"strands":[{"name":"stalk","status":"`
    + status
    + `","mass":4,`
    + stiffness
    + `,"rest_points":[[1,2,3],[1,3,3]]}]}`
    + "\n"
}

// Two upright segments. They stand if both joints have a stiffness of over 2.
pub fn column(fields: Str) -> Text {
  `"points": [[0, 0, 0], [0, 1, 0], [0, 2, 0]], "point_masses": [0, 1, 1], ` + fields
}

// A level strand with two pinned points, and all of its weight at the tip. It's stable.
pub const fringe = `"name": "fringe", "points": [[0, 0, 0], [1, 0, 0], [2, 0, 0], [3, 0, 0]], `
  + `"point_masses": [0, 0, 0, 1], "stiffness": [9, 4, 2], "pinned_points": 2`
