// Lemmas about the rounding in moving a corner, one for each way to move it.
part of moves

import vectors { vec2 }

spec fn right_of(direction: Flat) -> Flat { vec2(direction.y, -direction.x) }

proof fn stepping_clears(corner: Flat, direction: Flat, offset: F64) {
  require is_in_range(corner), is_direction(direction), offset.abs() <= 2e4
  claim is_square_out(corner + right_of(direction) * offset - corner, direction, offset)
}

proof fn bisecting_clears(corner: Flat, incoming: Flat, first: F64, outgoing: Flat, second: F64) {
  require is_in_range(corner), is_direction(incoming), is_direction(outgoing)
  require first.abs() <= 2e4, second.abs() <= 2e4, incoming.dot(outgoing) > 0.866

  spec bisector = (right_of(incoming) + right_of(outgoing)) / (1.0 + incoming.dot(outgoing))
  spec step = corner + bisector * max(first, second) - corner
  claim is_out(step, incoming, first) and is_out(step, outgoing, second)

  bisector_is_square_out(corner, incoming, outgoing, max(first, second))
}

proof fn bisector_is_square_out(corner: Flat, incoming: Flat, outgoing: Flat, offset: F64) {
  require is_in_range(corner), is_direction(incoming), is_direction(outgoing)
  require offset.abs() <= 2e4, incoming.dot(outgoing) > 0.866

  spec bisector = (right_of(incoming) + right_of(outgoing)) / (1.0 + incoming.dot(outgoing))
  spec step = corner + bisector * offset - corner
  claim step.cross(incoming) >= offset - 0.0001
  claim step.cross(outgoing) >= offset - 0.0001
}

proof fn squaring_off_clears(corner: Flat, direction: Flat, offset: F64, past: F64) {
  require is_in_range(corner), is_direction(direction), offset.abs() <= 2e4, past.abs() <= 2e4

  spec on = corner + right_of(direction) * offset + direction * past - corner
  spec back = corner + right_of(direction) * offset - direction * past - corner
  claim is_out(on, direction, offset) and is_on(on, direction, past)
  claim is_out(back, direction, offset) and is_back(back, direction, past)
}

proof fn meeting_clears(corner: Flat, incoming: Flat, first: F64, outgoing: Flat, second: F64) {
  require is_in_range(corner), is_direction(incoming), is_direction(outgoing)
  require first.abs() <= 2e4, second.abs() <= 2e4
  require not incoming.cross(outgoing) <= 0.0, not incoming.dot(outgoing).abs() > 0.866

  spec step = corner + (incoming * second - outgoing * first) / incoming.cross(outgoing) - corner
  claim is_out(step, incoming, first) and is_out(step, outgoing, second)

  sine_is_large(incoming, outgoing)
}

proof fn sine_is_large(a: Flat, b: Flat) {
  require is_direction(a), is_direction(b), a.cross(b) > 0.0, a.dot(b).abs() <= 0.866
  claim a.cross(b) >= 0.4

  spec (sin, cos) = (a.cross(b), a.dot(b))
  prove (sin * sin + cos * cos - a.dot(a) * b.dot(b)).abs() <= 1e-9
}

proof fn joined_has_each(lists: [List<Flat>], at: Size) {
  require at < lists.size
  claim every point in lists[at] {
    any other in lists.flat_map(points => points) { identical(point, other) }
  }
}

proof fn more_wood_keeps(
  wood: [Flat],
  more: [Flat],
  points: [Flat],
  corner: Corner,
  corners: [Corner],
) {
  require keeps(wood, points, corner, corners)
  require every point in wood {
    any other in more { identical(point, other) }
  }

  claim keeps(more, points, corner, corners)
}
