type Edge = Int where -2 <= it <= 10
type Span = Int where 0 <= it <= 9

test "the gaps and what's left are free, and miss no room" (
  blocks: List<(Edge, Span, Edge, Span)>,
) {
  area = Area { stern: 1, bow: each(0, 1, 8), port: 1, starboard: each(0, 1, 8) }
  taken = blocks.map(((stern, length, port, width)) => Area {
    stern,
    bow: stern + length,
    port,
    starboard: port + width,
  })

  var free = List<Spot>()
  for along in 1..=area.bow {
    for across in 1..=area.starboard {
      spot = Spot { along, across }
      if not taken.any(other => other.has(spot)) { free.push(spot) }
    }
  }

  gaps = area.gap_ends(taken)
  expect gaps.all(gap => free.has(gap)) and gaps.is_empty() == free.is_empty()

  // What's left has each free spot once, and no others.
  parts = area.without(taken)
  expect free.all(spot => parts.count(part => part.has(spot)) == 1)
  expect parts.sum(part => (part.bow - part.stern + 1) * (part.starboard - part.port + 1))
    == free.size
}
