// Where a battery may be sent, at what height, and what would be in its way.
part of batteries

// The centre of a usual battery that stands on the deck. None is brought down lower than this.
const standing_height = 15

// One from the roof stands on the deck as it stood there. Any other may simply be that tall.
fn height_after_move(boat: Plan, battery: Object) -> Offset {
  if boat.roof is some(roof) and roof.carries(battery) {
    min(battery.height, max(battery.height - roof.height, standing_height))
  } else {
    battery.height
  }
}

fn is_free(taken: [Area], at: Spot) -> Bool { not taken.any(area => area.has(at)) }

// Where all of the battery is within the deck's outline, and any roof's unless it's in the hold.
// There's nowhere for one that's as high as the roof.
fn area_for(boat: Plan, battery: Object) -> Area? {
  half_length = battery.length.ceil_div(2)
  reach = (boat.hull.beam - battery.width).floor_div(2)
  deck = Area {
    stern: half_length,
    bow: boat.hull.length - half_length,
    port: -reach,
    starboard: reach,
  }

  roof = boat.roof else return deck
  if battery.height < 0 { return deck }
  if battery.height >= roof.height { return none }

  spare_along = (roof.length - battery.length).floor_div(2)
  spare_across = (roof.width - battery.width).floor_div(2)
  Area {
    stern: max(deck.stern, roof.at.along - spare_along),
    bow: min(deck.bow, roof.at.along + spare_along),
    port: max(deck.port, roof.at.across - spare_across),
    starboard: min(deck.starboard, roof.at.across + spare_across),
  }
}

// Where the battery's centre can't go, because of an object on the same level, or a pupil in any
// marked situation. A rush ignores what's in its way.
fn taken_areas(boat: Plan, index: Size, battery: Object) -> List<Area> {
  claim if boat.roof is some(roof) and 0 <= battery.height < roof.height {
    every area in result {
      every at: Spot {
        if area.has(at) { not has_free_place(boat, index, Object { ..battery, at }) }
      }
    }
  }

  var taken = List<Area>()
  for other_index, other in boat.objects {
    if other_index == index or is_parted_from(boat, battery, other) { continue }
    taken.push(overlap_area(battery, other.at, other.length, other.width))
  }

  if battery.height < 0 { return taken }
  for pupil in boat.pupils {
    for situation in Situation.all {
      taken.push(overlap_area(battery, pupil.spot(situation), pupil_size, pupil_size))
    }
  }

  taken
}

// Whether the deck or the roof is between them.
fn is_parted_from(boat: Plan, battery: Object, other: Object) -> Bool {
  (battery.height < 0) != (other.height < 0)
    or (boat.roof is some(roof) and battery.height < roof.height and roof.carries(other))
}

fn overlap_area(battery: Object, at: Spot, length: Int, width: Int) -> Area {
  (along, across) = ((battery.length + length - 1) / 2, (battery.width + width - 1) / 2)
  Area {
    stern: at.along - along,
    bow: at.along + along,
    port: at.across - across,
    starboard: at.across + across,
  }
}
