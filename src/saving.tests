// These tests run copies of the whole program on a simulated machine.
import json
import extra/tui
import server/scenarios {
  HostProcess, becomes_true, read_file, read_file_bytes, run_command, start_command, write_file,
}
import ./example
import ./main
import ./paper
import ./plan { Plan }
import ./screens { far_down, far_left, far_right, up }

fn screen(process: HostProcess) -> Text {
  var pane = tui.Pane.new(80, 24, 0)
  _ = pane.push(process.terminal_output().bytes)
  pane.frame(0).text()
}

// Types the keys, and waits for the screen to show the text.
fn press(process: HostProcess, keys: Str, expected: Str) {
  process.type_text(keys)
  expect becomes_true(5s, () => screen(process).contains(expected))
}

fn start(arguments: Str = "boat.json") -> HostProcess {
  process = start_command(arguments, has_terminal: true)
  press(process, "", "Clearance")
  process
}

fn saved_plan() -> Plan? { json.try_decode<Plan>(try read_file("boat.json")) }

test "the example in README.md runs as it's shown" with scenarios {
  scenarios.run(main.main, autostart: false, () => {
    process = start()
    aft = far_left.repeat(2)
    press(process, "", "Clearance 590 mm")
    press(process, "d{aft}{up}", "Deck: 10.00 x 3.00 m")
    press(process, "\r3500\r", "Clearance 583 mm")
    press(process, "r{aft}\r\r", "Clearance 564 mm")
    press(process, "k{far_left}b", "Clearance 563 mm")
    press(process, "{aft}{"p".repeat(20)}g", "Clearance 517 mm")
    press(process, "", "CAUTION: still on lesson spots")
    press(process, "{far_right.repeat(6)}{far_down}t", "up, 9.00 m from stern, 1.00 m to starboard")
    press(process, "2{aft}g3{aft}g", "Gathered every pupil here for dismissal")
    press(process, "", "Clearance 483 mm, at the starboard bow corner during boarding")
    expect not screen(process).contains("CAUTION")
    press(process, "c450\r4", "Rush to starboard from lessons")
    press(process, "", "Clearance 457 mm, at the starboard stern corner during a rush from lessons")
    press(process, "", "PASS: 450 mm needed. She takes up to 21 pupils.")
    press(process, "s", "Battery (no. 3) to 7.75 m from stern, 0.10 m to port, out of the rain")
    press(process, "\rw", "Wrote survey-plan.txt")
    press(process, "", "Clearance 459 mm")
    process.type_text("q")
    expect process.wait_for_exit(5s) == 0
    expect read_file("survey-plan.txt") == run_command("boat.json --print").stdout
  })
}

test "work is saved on quitting, and is there the next time" with scenarios {
  scenarios.run(main.main, autostart: false, () => {
    first = start("boat.json --example")
    first.type_text(each("pq", "p\x03"))
    expect first.wait_for_exit(5s) is some(0 | 130) and saved_plan()?.pupils.size == 25
    press(start("boat.json --example"), "", "25 pupils")
  })
}

test "the rush test is still on the next time" with scenarios {
  scenarios.run(main.main, autostart: false, () => {
    first = start("boat.json --example")
    first.type_text("c450\r{each("q", "c9\x03")}")
    expect first.wait_for_exit(5s) is some(0 | 130)
    press(start(), "", "PASS: 450 mm needed. She takes up to 26 pupils.")
  })
}

test "work is saved as it goes, apart from a change that's half made" with scenarios {
  scenarios.run(main.main, autostart: false, () => {
    process = start()
    press(process, "pd\x1b[C", "Deck: 12.20")
    expect becomes_true(1s, () => saved_plan()?.pupils.size == 1)
    process.signal(:kill)
    expect saved_plan()?.hull.length == 1200
  })
}

test "however it's stopped, finished changes are saved and a half-made one isn't" with scenarios {
  scenarios.run(main.main, autostart: false, () => {
    process = start()
    press(process, "pd\x1b[C", "Deck: 12.20")
    if each(true, false) { process.type_text("\x03") } else { process.signal(each(:term, :hup)) }
    expect process.wait_for_exit(5s) is not none
    expect saved_plan()?.pupils.size == 1 and saved_plan()?.hull.length == 1200
  })
}

test "work is saved whichever screen is left open" with scenarios {
  scenarios.run(main.main, autostart: false, () => {
    start().type_text("t\x1b[B\x1b[Bt{each("\r", " ", "d", "r", "v", "s", "?")}")
    expect becomes_true(1s, () => saved_plan()?.objects.size == 2)
  })
}

test "q quits and saves from the views and from the help" with scenarios {
  scenarios.run(main.main, autostart: false, () => {
    process = start()
    press(process, "t{each("v", "?")}", "Esc back to the deck")
    process.type_text("q")
    expect process.wait_for_exit(5s) == 0
    expect saved_plan()?.objects.map(object => object.name) == ["Battery"]
  })
}

test "NOT SAVED goes away once a save works" with scenarios {
  scenarios.run(main.main, autostart: false, () => {
    ours = json.encode(example.bare_boat())
    write_file("boat.json", ours)
    process = start()
    write_file("boat.json", "shopping list")
    press(process, "p", "NOT SAVED")
    write_file("boat.json", ours)
    expect becomes_true(2s, () => not screen(process).contains("NOT SAVED"))
    expect saved_plan()?.pupils.size == 1
  })
}

test "a second copy doesn't overwrite the first one's work, and prints its own" with scenarios {
  scenarios.run(main.main, autostart: false, () => {
    write_file("boat.json", json.encode(example.bare_boat()))
    (first, second) = (start(), start())
    first.type_text("b")
    expect becomes_true(2s, () => saved_plan()?.objects.size == 1)
    press(second, "k", "NOT SAVED: something else has changed the file")
    second.type_text("q")
    expect second.wait_for_exit(5s) == 1 and second.terminal_output().contains(`"kind":"books"`)
    expect saved_plan()?.objects.map(object => object.name) == ["Bench"]
  })
}

test "of two copies that save at once, one's work is kept and the other's is printed"
    with scenarios {
  scenarios.run(main.main, autostart: false, () => {
    write_file("boat.json", json.encode(example.bare_boat()))
    (first, second) = (start(), start())
    simulate(only: [], () => {
      first.type_text("bq")
      second.type_text("kq")
      _ = (first.wait_for_exit(10s), second.wait_for_exit(10s))
    })

    names = saved_plan()?.objects.map(object => object.name)
    expect names == ["Bench"] or names == ["Books"]
    (kept, refused, kind) = if names == ["Bench"] {
      (first, second, "books")
    } else {
      (second, first, "bench")
    }

    expect kept.wait_for_exit(5s) == 0 and refused.wait_for_exit(5s) == 1
    expect refused.terminal_output().contains("\"kind\":\"{kind}\"")
  })
}

test "the builder is told if saved work is overwritten, even with no change since" with scenarios {
  scenarios.run(main.main, autostart: false, () => {
    process = start()
    process.type_text("k")
    expect becomes_true(2s, () => saved_plan()?.objects.size == 1)
    older = json.encode(example.bare_boat())
    write_file("boat.json", older)
    press(process, "", "NOT SAVED: something else has changed the file")
    process.type_text("q")
    expect process.wait_for_exit(5s) == 1 and process.terminal_output().contains(`"kind":"books"`)
    expect read_file("boat.json") == older
  })
}

test "a file that isn't a sound plan is refused, and left alone" with scenarios {
  scenarios.run(main.main, autostart: false, () => {
    sound = json.encode(example.classroom())
    damaged = each(
      Text("shopping list"),
      Text(""),
      sound.replace(`"pupils"`, `"pupil"`),
      sound.replace(`"beam":320`, `"beam":200`),
      sound.replace(`"weight":55`, `"weight":-55`),
      sound.replace(`"pupils"`, `"needed_mm":10001,"pupils"`),
      sound.replace("Bench", `\u001b[2J`),
    )
    write_file("boat.json", damaged)
    result = run_command("boat.json")
    expect result.exit_code == 1 and result.stderr.contains("can't read the plan")
    expect read_file("boat.json") == damaged
  })
}

test "w and --print give the surveyor the same plan, with the screen's clearance" with scenarios {
  scenarios.run(main.main, autostart: false, () => {
    (option, name) = each(("", "survey-plan.txt"), ("--plan sheet.txt", "sheet.txt"))
    process = start("boat.json --example {option}")
    press(process, "s\rw", "Wrote {name}")
    shown = screen(process).lines().first_where(line => line.starts_with("Clearance"))
      else panic("it's shown")
    process.type_text("q")
    expect process.wait_for_exit(5s) == 0

    printed = run_command("boat.json --print")
    expect printed.exit_code == 0 and printed.stdout.contains(shown)
    expect read_file(name) == printed.stdout
  })
}

test "the surveyor's plan never replaces the boat's own file" with scenarios {
  scenarios.run(main.main, autostart: false, () => {
    process = start("boat.json --plan ./boat.json")
    press(process, "w", "Not written: --plan has to name another file.")
    expect becomes_true(1s, () => saved_plan() == example.bare_boat())
    expect run_command("missing.json --print").exit_code == 1
  })
}

test "the surveyor's plan never replaces another boat's file" with scenarios {
  scenarios.run(main.main, autostart: false, () => {
    other = json.encode(example.classroom())
    write_file("other.json", other)
    process = start("boat.json --plan other.json")
    process.type_text("wq")
    expect process.wait_for_exit(5s) == 0 and read_file("other.json") == other
  })
}

test "w makes no folder for the plan, and the boat is still saved" with scenarios {
  scenarios.run(main.main, autostart: false, () => {
    process = start("boat.json --plan missing/plan.txt")
    press(process, "w", `Not written: "missing/plan.txt": no such file or folder`)
    process.type_text("q")
    expect process.wait_for_exit(5s) == 0 and saved_plan() == example.bare_boat()
    scenarios.main_host().edit_disk(disk => {
      expect not disk.folders.any((name, _) => name.contains("missing"))
    })
  })
}

test "w says that it has left the builder's notes alone" with scenarios {
  scenarios.run(main.main, autostart: false, () => {
    write_file("notes.txt", "Buy nails")
    process = start("boat.json --plan notes.txt")
    press(process, "w", "Not written: notes.txt isn't a surveyor's plan, so it was left alone.")
    expect read_file("notes.txt") == "Buy nails"
  })
}

test "w says that it has replaced another boat's plan" with scenarios {
  scenarios.run(main.main, autostart: false, () => {
    if each(false, true) { write_file("survey-plan.txt", "") }
    press(start("first.json --example"), "w", "Wrote survey-plan.txt, to print for the surveyor.")
    press(start("second.json"), "w", "Replaced the earlier plan in survey-plan.txt.")
    expect read_file("survey-plan.txt") == run_command("second.json --print").stdout
  })
}

test "w replaces only a surveyor's plan or an empty file, and says which it did" (noise: List<u8>)
    with scenarios {
  scenarios.run(main.main, autostart: false, () => {
    (option, name) = each(("", "survey-plan.txt"), ("--plan sheet", "sheet"))
    beginning = each(
      Text(""),
      json.encode(example.bare_boat()),
      paper.text(example.classroom(), "From yesterday"),
    )
    found = concat([beginning, noise])
    write_file(name, found)
    process = start("boat.json {option}")
    if found.is_empty() or found.starts_with("SCHOOL BOAT DECK PLAN") {
      replaced = "Replaced the earlier plan in {name}."
      press(process, "w", if found.is_empty() { "Wrote {name}" } else { replaced })
      expect read_file(name) == run_command("boat.json --print").stdout

      // Its own plan counts too.
      press(process, "1", "Cursor:")
      press(process, "w", replaced)
    } else {
      press(process, "w", "Not written")
      expect read_file_bytes(name) == found
    }
  })
}

test "--print with --plan is refused, and an older plan is left as it was" with scenarios {
  scenarios.run(main.main, autostart: false, () => {
    older = paper.text(example.bare_boat(), "From yesterday")
    write_file("boat.json", json.encode(example.classroom()))
    write_file("out.txt", older)
    result = run_command("boat.json --print --plan out.txt")
    expect result.exit_code == 2 and result.stdout == ""
    expect result.stderr.contains("--print writes to standard output")
    expect read_file("out.txt") == older
  })
}

test "--print is refused just when there's a --plan, whatever else is given or is on the disk"
    with scenarios {
  scenarios.run(main.main, autostart: false, () => {
    sound = json.encode(example.bare_boat())
    boat: Text? = each(some(sound), some(Text("shopping list")), none)
    if boat is some(contents) { write_file("boat.json", contents) }
    (plan, other) = (each("", "--plan out.txt", "--plan=boat.json"), each("", "--example"))
    result =
      run_command(each("boat.json --print {other} {plan}", "{plan} {other} --print boat.json"))
    expect result.exit_code == if plan != "" { 2 } else if boat == sound { 0 } else { 1 }
    expect (result.stdout != "") == (result.exit_code == 0)
    expect read_file("boat.json") == boat
    expect read_file("out.txt") is none and read_file("survey-plan.txt") is none
  })
}
