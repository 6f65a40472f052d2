// A long name hides nothing that the screen has to say. view_cautions.tests covers the cautions.
import ./example
import ./plan { Object, Plan }
import ./samples { barge, needing, object, roofed, spot, tender_barge }
import ./screens { after, result_from, shows_whole, up }
import ./sketches { class_boat }
import ./wording

// Its one battery is on the roof, 2.2 m up, at the starboard edge.
fn with_battery_aloft(name: Str) -> Plan {
  battery = Object { ..object(:battery, 300, spot(900, 150), 220), name }
  roofed(barge, example.usual_roof(barge), [battery])
}

test "a suggestion says that a battery has to come down, even if it has a long name" {
  screen = after(with_battery_aloft("Solar battery for the lights, 200 Ah"), "s").1
  expect shows_whole(screen, "down to 0.15 m")
}

test "what the screen says about a thing is never cut short by its name" {
  name = "battery ".repeat(20).first_bytes(each(1..=150)).trim()
  boat = with_battery_aloft(name)
  sentences: List<(Text, Text)> = [
    ("s", wording.moves_text(boat, after(boat, "s\r").0.boat)[0]),
    ("\t", "{name} (no. 1): 300 kg, 2.20 m up, 9.00 m from stern, 1.50 m to starboard"),
    ("\tx", "Removed {name} (no. 1) from every situation. Press u to undo."),
    ("d{up}", "{name} (no. 1) would be off the deck."),
    ("\t ", "Moving {name} (no. 1), for every situation."),
  ]
  for (keys, sentence) in sentences { expect shows_whole(after(boat, keys).1, sentence) }
}

test "a name that would fill the screen doesn't push the clearance off it" {
  name = "battery ".repeat(400)
  boat = each(with_battery_aloft(name), class_boat(tender_barge, [(:unmoved, :unmoved)], name))
  screen = after(boat, each("s", "\t", "\tx", "\t ", "\t\t", "\t\tx", "\t\t ")).1
  expect screen.lines().any(line => line.starts_with("Clearance"))
}

test "no name is long enough to push the rush test's line off the screen" {
  name = "battery ".repeat(each(10, 100, 400))
  boat = each(with_battery_aloft(name), class_boat(tender_barge, [(:unmoved, :unmoved)], name))
  screen = after(needing(boat, 0), each("s", "\t", "\tx", "\t ", "\tc")).1
  expect result_from(screen, "Clearance").1.starts_with("PASS")

  // A form may cover the clearance, when the name under it takes three rows.
  expect after(needing(boat, 0), "\t\r").1.contains("\nPASS: 0 mm needed.")
}
