import ./example
import ./samples { barge, loaded, object, pupil, spot }

fn filled(take form: Form, entries: [(Label, Str)]) -> Form {
  for (label, text) in entries {
    edit field = form.fields.first_where(each => each.label == label) else panic("no such field")
    field.typed = text
  }

  form
}

test "a form that's left blank changes nothing" {
  boat = example.classroom()
  var form = each(
    of_hull(boat.hull),
    of_roof(boat.roof else panic("it has a roof")),
    of_thing(boat, :object(14), :lessons),
    of_thing(boat, :pupil(3), :boarding),
  )
  expect form.submit(boat) == boat
}

test "every entry goes to its own field" {
  boat = loaded(barge, [object(:other, 5, spot(0, 0))], [pupil(spot(0, 0))])
  load: List<(Label, Str)> = [
    (:weight, " 12 "),
    (:height, "1.5"),
    (:along, "3"),
    (:across, "-0.25"),
  ]
  size: List<(Label, Str)> = [(:length, "7.01"), (:width, "2")]
  at = spot(300, -25)

  var form =
    filled(of_thing(boat, :object(0), :lessons), load + size + [(Label.called, "Tank"[..])])
  tank = Object { kind: :other, name: "Tank", at, length: 701, width: 200, height: 150, weight: 12 }
  expect form.submit(boat) == loaded(barge, [tank], boat.pupils)

  form = filled(of_thing(boat, :pupil(0), :dismissal), load)
  expect form.submit(boat)
    == loaded(barge, boat.objects, [Pupil { ..pupil(spot(0, 0), 12, 150), dismissal: at }])

  form =
    filled(of_roof(Roof { at: spot(0, 0), length: 1, width: 1, height: 1, weight: 1 }), load + size)
  expect form.submit(boat)?.roof == Roof { at, length: 701, width: 200, height: 150, weight: 12 }

  form = filled(filled(of_hull(barge), size), [
    (:weight, "900"),
    (:depth, "0.6"),
    (:centre_height, "0.2"),
  ])
  expect form.submit(boat)?.hull
    == Hull { length: 701, beam: 200, depth: 60, weight: 900, centre_height: 20 }
}

fn problem(label: Label, text: Str) -> Text {
  boat = loaded(barge, [object(:books, 5, spot(0, 0))])
  var form = filled(of_thing(boat, :object(0), :lessons), [(label, text)])
  expect form.submit(boat) is none
  form.problem
}

test "a bad entry is refused, with the reason" {
  expect problem(:weight, each("0", "-3", "2.5", "1000001", "99999999999999999999", "x"))
    .starts_with("Weight must")
  expect problem(:length, each("0", "100.01", "0.125", "1,5", "nan")).starts_with("Length must")
  expect problem(:along, "10.01") == "books (no. 1) would be off the deck."
  expect problem(:height, "-0.81") == "books (no. 1) would be below the bottom."
  expect problem(:called, "a\x07") == "The name can't be printed."
}
