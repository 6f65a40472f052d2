// A rectangle of the deck. The exact search cuts it into smaller ones, and the grid search lists
// spots in it.
import ./plan { Spot }

// The grid's spacing in centimetres, which grows on a deck that would need more steps than this.
const finest_step = 10
const max_steps = 150

// It includes its edges, and is empty if they cross.
pub data Area { stern: Int, bow: Int, port: Int, starboard: Int }

pub fn Area.has(self, spot: Spot) -> Bool {
  @stern <= spot.along <= @bow and @port <= spot.across <= @starboard
}

fn Area.is_empty(self) -> Bool { @stern > @bow or @port > @starboard }

fn Area.shared_with(self, other: Area) -> Area {
  Area {
    stern: max(@stern, other.stern),
    bow: min(@bow, other.bow),
    port: max(@port, other.port),
    starboard: min(@starboard, other.starboard),
  }
}

// Its port stern and starboard bow corners, unless it's empty.
pub fn Area.corners(self) -> (Spot, Spot)? {
  if @is_empty() { return none }
  (Spot { along: @stern, across: @port }, Spot { along: @bow, across: @starboard })
}

// Cuts its longer side in two.
pub fn Area.halves(self) -> (Area, Area) {
  if @bow - @stern > @starboard - @port {
    cut = (@stern + @bow).floor_div(2)
    (Area { ..self, bow: cut }, Area { ..self, stern: cut + 1 })
  } else {
    cut = (@port + @starboard).floor_div(2)
    (Area { ..self, starboard: cut }, Area { ..self, port: cut + 1 })
  }
}

// Rectangles that hold just the spots that aren't taken.
pub fn Area.without(self, taken: [Area]) -> List<Area> {
  claim every part in result { @shared_with(part) == part }
  claim every spot: Spot {
    if @has(spot) and not taken.any(other => other.has(spot)) { result.any(part => part.has(spot)) }
  }

  if @is_empty() { return [] }
  near = taken.filter(other => not @shared_with(other).is_empty())
  if near.is_empty() { return [self] }

  // Things are often listed in rows, so the middle one divides the rest evenly.
  hole = @shared_with(near[near.size / 2])
  Area { ..self, bow: hole.stern - 1 }.without(near)
    + Area { ..self, stern: hole.bow + 1 }.without(near)
    + Area { ..hole, port: @port, starboard: hole.port - 1 }.without(near)
    + Area { ..hole, port: hole.starboard + 1, starboard: @starboard }.without(near)
}

pub fn Area.nearest_spot(self, to: Spot) -> Spot? {
  if @is_empty() { return none }
  Spot { along: to.along.clamp(@stern, @bow), across: to.across.clamp(@port, @starboard) }
}

pub fn Area.grid(self) -> List<Spot> {
  var spots = List<Spot>()
  for along in steps(@stern, @bow) {
    for across in steps(@port, @starboard) { spots.push(Spot { along, across }) }
  }

  spots
}

// Both ends, and round numbers between them.
fn steps(low: Int, high: Int) -> List<Int> {
  if low > high { return [] }
  step = finest_step * ((high - low) / (finest_step * max_steps) + 1)
  var values: List<Int> = [low]
  for value in (low.floor_div(step) + 1) * step..high by step { values.push(value) }
  values + [high]
}

// Spots that aren't taken, at the ends of each gap. There are some if any spot is free, however the
// grid falls, since a free spot can slide aft and then sideways until it meets an edge.
//
// This finds the same free room as `without`, but the corners of those rectangles can't stand in
// for it. They depend on the order of the cuts, and leave out spots where a battery lines up with
// another thing's edge. With them, a few crowded boats get other places, and some shelter fewer.
pub fn Area.gap_ends(self, taken: [Area]) -> List<Spot> {
  edges = [@stern, @bow] + taken.flat_map(other => [other.stern - 1, other.bow + 1])
  from_port = taken.sorted_by(other => other.port)
  var spots = List<Spot>()
  for along in Set.of(edges.filter(edge => @stern <= edge <= @bow)) {
    var start = @port
    for other in from_port {
      if other.port > @starboard or start > @starboard { break }
      if not (other.stern <= along <= other.bow) { continue }
      if start < other.port {
        for across in [start, other.port - 1] { spots.push(Spot { along, across }) }
      }

      start = max(start, other.starboard + 1)
    }

    if start <= @starboard {
      for across in [start, @starboard] { spots.push(Spot { along, across }) }
    }
  }

  spots
}
