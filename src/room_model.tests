// The tests' own model of shelter and free room, for a boat with a roof. It shares nothing with the
// program or its spec functions, so that a slip there can't change it too.
import ./plan { Object, Plan, Roof, Spot }
import ./samples { spot }

pub fn roof_of(boat: Plan) -> Roof { boat.roof else panic("these boats have roofs") }

pub fn is_on_roof(roof: Roof, thing: Object) -> Bool {
  thing.height >= roof.height
    and 2 * (thing.at.along - roof.at.along).abs() <= roof.length
    and 2 * (thing.at.across - roof.at.across).abs() <= roof.width
}

pub fn is_dry(roof: Roof, battery: Object) -> Bool {
  battery.height < 0
    or (battery.height < roof.height
      and 2 * (battery.at.along - roof.at.along).abs() + battery.length <= roof.length
      and 2 * (battery.at.across - roof.at.across).abs() + battery.width <= roof.width)
}

fn overlaps(battery: Object, at: Spot, length: Int, width: Int) -> Bool {
  2 * (battery.at.along - at.along).abs() < battery.length + length
    and 2 * (battery.at.across - at.across).abs() < battery.width + width
}

// Whether the battery at this index could stand like this.
pub fn is_free(boat: Plan, index: Size, battery: Object) -> Bool {
  (hull, roof) = (boat.hull, roof_of(boat))
  for other_index, other in boat.objects {
    is_deck_between = (battery.height < 0) != (other.height < 0)
    is_roof_between = battery.height < roof.height and is_on_roof(roof, other)
    if other_index == index or is_deck_between or is_roof_between { continue }
    if overlaps(battery, other.at, other.length, other.width) { return false }
  }

  if (2 * battery.at.along - hull.length).abs() + battery.length > hull.length { return false }
  if 2 * battery.at.across.abs() + battery.width > hull.beam { return false }
  battery.height < 0 or not boat.pupils.any(child => {
    [child.lessons, child.boarding, child.dismissal].any(at => overlaps(battery, at, 30, 30))
  })
}

// The battery at this index on each spot under the roof where it's dry and free, `step` centimetres
// apart from the roof's middle. One that's on the roof is brought down first.
pub fn dry_places(boat: Plan, index: Size, step: Int) -> List<Object> {
  roof = roof_of(boat)
  var battery = boat.objects[index], places = List<Object>()
  if is_on_roof(roof, battery) { battery.height = max(battery.height - roof.height, 15) }
  (steps_along, steps_across) = (roof.length / 2 / step, roof.width / 2 / step)
  for along in -steps_along..=steps_along {
    for across in -steps_across..=steps_across {
      battery.at = spot(roof.at.along + along * step, roof.at.across + across * step)
      if is_dry(roof, battery) and is_free(boat, index, battery) { places.push(copy battery) }
    }
  }

  places
}
