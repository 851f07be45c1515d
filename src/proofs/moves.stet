// Lemmas about the rounding in moving a corner, one for each way to move it, and about stopping it.
part of moves

import vectors { vec2 }

spec fn right_of(direction: Flat) -> Flat { vec2(direction.y, -direction.x) }

proof fn stepping_clears(corner: Flat, direction: Flat, offset: F64) {
  require is_in_range(corner), is_direction(direction), offset.abs() <= 2e4
  claim is_square_out(corner + right_of(direction) * offset - corner, direction, offset)
}

proof fn bisecting_clears(corner: Flat, incoming: Flat, first: F64, outgoing: Flat, second: F64) {
  require is_in_range(corner), is_direction(incoming), is_direction(outgoing)
  require first.abs() <= 2e4, second.abs() <= 2e4, incoming.dot(outgoing) > 0.866

  spec bisector = (right_of(incoming) + right_of(outgoing)) / (1.0 + incoming.dot(outgoing))
  spec step = corner + bisector * max(first, second) - corner
  claim is_out(step, incoming, first) and is_out(step, outgoing, second)

  bisector_is_square_out(corner, incoming, outgoing, max(first, second))
}

proof fn bisector_is_square_out(corner: Flat, incoming: Flat, outgoing: Flat, offset: F64) {
  require is_in_range(corner), is_direction(incoming), is_direction(outgoing)
  require offset.abs() <= 2e4, incoming.dot(outgoing) > 0.866

  spec bisector = (right_of(incoming) + right_of(outgoing)) / (1.0 + incoming.dot(outgoing))
  spec step = corner + bisector * offset - corner
  claim step.cross(incoming) >= offset - 0.0001
  claim step.cross(outgoing) >= offset - 0.0001
}

proof fn squaring_off_clears(corner: Flat, direction: Flat, offset: F64, past: F64) {
  require is_in_range(corner), is_direction(direction), offset.abs() <= 2e4, past.abs() <= 2e4

  spec on = corner + right_of(direction) * offset + direction * past - corner
  spec back = corner + right_of(direction) * offset - direction * past - corner
  claim is_out(on, direction, offset) and is_on(on, direction, past)
  claim is_out(back, direction, offset) and is_back(back, direction, past)
}

proof fn meeting_clears(corner: Flat, incoming: Flat, first: F64, outgoing: Flat, second: F64) {
  require is_in_range(corner), is_direction(incoming), is_direction(outgoing)
  require first.abs() <= 2e4, second.abs() <= 2e4
  require not incoming.cross(outgoing) <= 0.0, not incoming.dot(outgoing).abs() > 0.866

  spec step = corner + (incoming * second - outgoing * first) / incoming.cross(outgoing) - corner
  claim is_out(step, incoming, first) and is_out(step, outgoing, second)

  sine_is_large(incoming, outgoing)
}

proof fn sine_is_large(a: Flat, b: Flat) {
  require is_direction(a), is_direction(b), a.cross(b) > 0.0, a.dot(b).abs() <= 0.866
  claim a.cross(b) >= 0.4

  spec (sin, cos) = (a.cross(b), a.dot(b))
  prove (sin * sin + cos * cos - a.dot(a) * b.dot(b)).abs() <= 1e-9
}

proof fn joined_has_each(lists: [List<Flat>], at: Size) {
  require at < lists.size
  claim every point in lists[at] {
    any other in lists.flat_map(points => points) { identical(point, other) }
  }
}

proof fn more_wood_keeps(wood: [Flat], more: [Flat], points: [Flat], at: Int, corners: [Corner]) {
  require keeps(wood, points, at, corners)
  require every point in wood {
    any other in more { identical(point, other) }
  }

  claim keeps(more, points, at, corners)
}

// These say what each step of stopping an outline knows from the ones before.

spec fn are_sound(corners: [Corner]) -> Bool {
  every corner in corners { corner.before.is_sound() and corner.after.is_sound() }
}

spec fn are_edges_after(edges: [MovedEdge], corners: [Corner]) -> Bool {
  edges.size == corners.size
    and every at, edge in edges { identical(edge.drawn, corners[at].after) }
}

spec fn bounds_short_edges(long: F64, corners: [Corner]) -> Bool {
  any other in corners { long <= 10.0 * other.after.offset.abs() }
}

spec fn is_run_under(long: F64, first: Int, count: Int, edges: [MovedEdge]) -> Bool {
  0 <= first < edges.size
    and count < edges.size
    and every step in 0..count { edges[on_from(first, step, edges.size)].length < long }
}

spec fn is_meeting_point(point: Flat, first: Int, count: Int, edges: [MovedEdge]) -> Bool {
  opaque

  0 <= first < edges.size and 0 <= count < edges.size and {
    before = edges[on_from(first, edges.size - 1, edges.size)].drawn
    after = edges[on_from(first, count, edges.size)].drawn
    identical(point, crossing(before, after)) and every step in 0..count {
      has_no_wood_beyond(edges[on_from(first, step, edges.size)].drawn, before, after)
    }
  }
}

spec fn Meeting.is_between(self, edges: [MovedEdge]) -> Bool {
  @last == on_from(@first, @count, edges.size) and is_meeting_point(@point, @first, @count, edges)
}

spec fn are_found_in(meetings: [Meeting?], edges: [MovedEdge], runs: [Size]) -> Bool {
  meetings.size == edges.size == runs.size and every at, found in meetings {
    if found is some(meeting) {
      meeting.first < runs.size
        and meeting.count <= runs[meeting.first]
        and meeting.is_between(edges)
        and meeting.has(at, edges.size)
    }
  }
}

spec fn are_around(meetings: [Meeting?], corners: [Corner]) -> Bool {
  meetings.size == corners.size and every at, found in meetings {
    if found is some(meeting) {
      meeting.has(at, corners.size) and meeting.is_of_next_edges(corners)
    }
  }
}

spec fn all_replace(kept: [List<Flat>], points: [List<Flat>], corners: [Corner]) -> Bool {
  kept.size == points.size == corners.size and every at in 0..corners.size {
    kept[at].size == points[at].size
      and every index, point in points[at] { may_replace(kept[at][index], point, at, corners) }
  }
}

spec fn is_stopped_at_tip(kept: Flat, point: Flat, corner: Corner, corners: [Corner]) -> Bool {
  (is_short(corner.before, corners) or is_short(corner.after, corners))
    and is_cut_off(point, corners)
    and is_untrimmed(kept, corner)
}

proof fn meetings_are_around(
  meetings: [Meeting?],
  edges: [MovedEdge],
  runs: [Size],
  long: F64,
  corners: [Corner],
) {
  require are_edges_after(edges, corners),
    bounds_short_edges(long, corners),
    are_found_in(meetings, edges, runs)
  require every first, count in runs { is_run_under(long, first, count, edges) }
  claim are_around(meetings, corners)

  prove every found in meetings {
    if found is some(meeting) { meeting.is_of_next_edges(corners) }
  } by {
    if found is some(meeting) { meeting_is_of_next_edges(meeting, edges, long, corners) }
  }
}

proof fn meeting_is_of_next_edges(
  meeting: Meeting,
  edges: [MovedEdge],
  long: F64,
  corners: [Corner],
) {
  require are_edges_after(edges, corners),
    bounds_short_edges(long, corners),
    meeting.is_between(edges)
  require is_run_under(long, meeting.first, meeting.count, edges)
  claim meeting.is_of_next_edges(corners)
}
