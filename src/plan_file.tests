import sim
import system { FakeDisk }
import ./example
import ./samples { barge, loaded, needing, pupil, spot }

with Fs, Disk, FileInfo, FileControl = FakeDisk.new()

fn boat_with_pupils(size: Size) -> Plan { loaded(barge, [], List.filled(size, pupil(spot(0, 0)))) }

test "any plan reads back as it was saved" (boat: Plan) {
  run_as_written()
  var file = open("boat.json").0
  file.save(boat)
  expect open("boat.json").1 == boat
}

test "the least clearance is saved, and a file from before the rush test has none" {
  hull = `"hull":{"length":1000,"beam":300,"depth":80,"weight":6000,"centre_height":40}`
  io.save("boat.json", "\{{hull},\"objects\":[],\"pupils\":[]}")
  var (file, found) = open("boat.json")
  expect found == Plan.new(barge) and Plan.new(barge).needed_mm is none

  needed = each(0, 450, 10_000)
  file.save(needing(Plan.new(barge), needed))
  expect open("boat.json").1?.needed_mm == needed
}

test "after any disk failures the file has a whole plan, and the next save works" {
  var file = open("boat.json").0
  file.save(boat_with_pupils(0))
  simulate(
    () => for size in [1, 2, 0, 3] {
      file.save(boat_with_pupils(size)) catch e { expect e is io.Error(_) }
    }
  )

  expect open("boat.json").1 is some(boat) and boat == boat_with_pupils(boat.pupils.size)
  file.save(boat_with_pupils(0))
  Disk.restart(Sim.below(9))
  expect open("boat.json").1 == boat_with_pupils(0)
}

test "a file that appears or changes meanwhile is left alone" {
  var file = open("boat.json").0
  if each(true, false) { file.save(boat_with_pupils(1)) }
  other = each(Text("shopping list"), json.encode(example.classroom()))
  io.save("boat.json", other)
  expect file.save(boat_with_pupils(each(1, 2))) fails ChangedElsewhere {}
  expect io.read_text("boat.json") == other
}

test "a file that's removed is written again, even if the plan hasn't changed" {
  var file = open("boat.json").0
  file.save(boat_with_pupils(1))
  io.remove("boat.json")
  file.save(boat_with_pupils(1))
  expect open("boat.json").1 == boat_with_pupils(1)
}

test "a file that's up to date isn't written, so it can be looked at on a full disk" {
  compact = json.encode(boat_with_pupils(1))
  io.save("boat.json", compact)
  Fs.free_bytes = 0
  var file = open("boat.json").0
  file.save(boat_with_pupils(1))
  expect io.read_text("boat.json") == compact
}
