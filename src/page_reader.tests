// Reads the printed plan as a surveyor would, with nothing but the page to go on.
import ./plan { Hull, Object, Plan, Pupil, Roof, Spot }

// The lines under a heading.
pub fn section(page: Str, title: Str) -> List<Text> {
  rule = "-".repeat(78)
  rest = page.cut_text("\n\n{title}\n{rule}\n").1 else panic("there's no section {title}")
  body = rest.cut_text("\n{rule}\n").0
  lines = body.lines()
  lines[..lines.size - 2].map(line => Text(line))
}

// Returns the numbers in a line, which has to have the pattern's words, with a number for each #.
pub fn numbers(line: Str, pattern: Str) -> List<F64> {
  (words, expected) = (line.words().list(), pattern.words().list())
  expect words.size == expected.size
  var found = List<F64>()
  for index, word in words {
    if expected[index] == "#" { found.push(number(word)) } else { expect word == expected[index] }
  }

  found
}

fn number(word: Str) -> F64 { word.to_float() else panic("{word} isn't a number") }
fn whole(value: F64) -> Int { value.round().to_int() else panic("it's finite") }
fn cm(metres: F64) -> Int { whole(metres * 100.0) }
fn spot(x: F64, y: F64) -> Spot { Spot { along: cm(x), across: cm(y) } }

// An object's kind isn't printed, since it has no part in the estimate. Each is read as "other".
pub fn read_plan(page: Str) -> Plan {
  lines = section(page, "Hull and roof")
  hull = numbers(lines[0], "Hull # x # m, # m deep, # kg")
  centre = numbers(lines[1], "centre of weight # m above the bottom")
  var boat = Plan.new(Hull {
    length: cm(hull[0]),
    beam: cm(hull[1]),
    depth: cm(hull[2]),
    weight: whole(hull[3]),
    centre_height: cm(centre[0]),
  })

  if lines[2..] != ["Roof  none"] { boat.set_roof(read_roof(lines[2], lines[3])) }
  for object in read_objects(section(page, "Objects")) { boat.add_object(object) }
  for pupil in read_pupils(section(page, "Pupils")) { boat.add_pupil(pupil) }
  if outcome_line(page) is some(line) { boat.set_needed(whole(number(line.words().list()[1]))) }
  boat
}

pub fn outcome_line(page: Str) -> Text? {
  section(page, "Result")
    .first_where(line => line.starts_with("PASS:") or line.starts_with("FAIL:"))
}

fn read_roof(first: Str, second: Str) -> Roof {
  roof = numbers(first, "Roof # x # m, # kg, # m above the deck")
  at = if second.ends_with("centre") {
    spot(numbers(second, "middle # m from stern, centre")[0], 0.0)
  } else {
    (side, sign) = if second.ends_with("port") { ("port", -1.0) } else { ("starboard", 1.0) }
    middle = numbers(second, "middle # m from stern, # m to {side}")
    spot(middle[0], sign * middle[1])
  }

  Roof { at, length: cm(roof[0]), width: cm(roof[1]), weight: whole(roof[2]), height: cm(roof[3]) }
}

fn read_objects(lines: [Text]) -> List<Object> {
  expect lines[..2].join(" ")
    == "In metres: x is from the stern, y is to starboard (minus is port), and z is from the deck up to the centre of weight."
  _ = numbers(lines[3], "No. kg z x y length width Name")
  var objects = List<Object>()
  for index, line in lines[4..lines.size - 1] {
    words = line.words().list()
    row = numbers(words[..7].join(" "), "{index + 1} # # # # # #")
    objects.push(Object {
      kind: :other,
      weight: whole(row[0]),
      height: cm(row[1]),
      at: spot(row[2], row[3]),
      length: cm(row[4]),
      width: cm(row[5]),
      name: words[7..].join(" "),
    })
  }

  _ = numbers(lines[lines.size - 1], "Total {objects.sum(object => Int(object.weight))}")
  objects
}

fn read_pupils(lines: [Text]) -> List<Pupil> {
  _ = numbers(lines[0], "Lessons Boarding Dismissal")
  _ = numbers(lines[1], "No. kg z x y x y x y")
  var pupils = List<Pupil>()
  for index, line in lines[2..lines.size - 1] {
    row = numbers(line, "{index + 1} # # # # # # # #")
    pupils.push(Pupil {
      weight: whole(row[0]),
      height: cm(row[1]),
      lessons: spot(row[2], row[3]),
      boarding: spot(row[4], row[5]),
      dismissal: spot(row[6], row[7]),
    })
  }

  _ = numbers(lines[lines.size - 1], "Total {pupils.sum(pupil => Int(pupil.weight))}")
  pupils
}
