// The surveyor's job: to get the boat back from the printed plan.
import ./example
import ./page_reader { read_plan }
import ./paper
import ./plan { Object, Plan }
import ./sketches { Sketch }

fn check_inputs(boat: Plan) {
  printed = read_plan(paper.text(boat, ""))
  expect printed.hull == boat.hull and printed.roof == boat.roof
  expect printed.objects == boat.objects.map(object => Object { ..object, kind: :other })
  expect printed.pupils == boat.pupils
}

test "the example can be read back from its page" { check_inputs(example.classroom()) }

test "any boat can be read back from its page" (sketch: Sketch) { check_inputs(sketch.boat()) }
