// Short edges near a corner can be swallowed when an outline's edges move. The edges to either side
// then meet each other, and the wood has to stop there.
part of moves

// Whether a point is outside this edge, once that's moved.
fn Move.cuts_off(self, point: Flat) -> Bool { @side.side_of(point) > @offset + negligible }

// Rounding turns a fine curve's pieces a little, so that they stray this far from one another's
// lines, and move past one another.
const most_scatter = 0.2

// `points` has where each corner goes if its edges are long. Wood that a short edge would carry
// past another edge stops at that edge.
fn stopped(corners: [Corner], points: [List<Flat>]) -> List<List<Flat>> {
  proved require points.size == corners.size
  claim result.size == corners.size
  claim every at, corner in corners { keeps(result[at], points[at], corner, corners) }

  // If they all move out together, none gets shorter at an outside corner.
  if corners.all(corner => 0.0 <= corner.before.offset == corner.after.offset) {
    return copy points
  }

  // Nothing longer is swallowed, even at a corner that's nearly a sharp tip.
  long = 10.0 * (corners.map(corner => corner.after.offset.abs()).max() else 0.0)
  edges = List.filled_by(corners.size, at => edge_after(at, corners, points))
  runs = List.filled_by(edges.size, first => short_run_from(first, edges, long))
  meetings = find_meetings(edges, runs)
  var kept = stopped_at_meetings(points, corners, meetings, long)
  if has_tip(edges, runs) { kept = stopped_at_tips(kept, corners, edges, long) }
  for at, meeting in meetings {
    if meeting is some(around) and around.passes_over_flare(at, corners) {
      kept[at].append(ends_of_flare(at, corners, edges, long))
    }
  }

  kept
}

// An edge once it's moved. `span` is how far along it the corners at its ends reach. At a corner
// where it runs on to meet the next edge, it can run on to meet a later one too.
data MovedEdge {
  start: Flat,
  direction: Flat,
  length: F64,
  offset: F64,
  span: Stretch,
  runs_on_at_start: Bool,
  runs_on_at_end: Bool,
}

fn edge_after(at: Size, corners: [Corner], points: [List<Flat>]) -> MovedEdge {
  (next, Move { side, offset }) = ((at + 1) % corners.size, corners[at].after)
  direction = side.direction()
  var span = Stretch { from: F64.infinity(), to: -F64.infinity() }
  for point in points[at] {
    span.from = min(span.from, (point - side.start).dot(direction))
  }

  for point in points[next] { span.to = max(span.to, (point - side.start).dot(direction)) }
  MovedEdge {
    start: side.start + side.outward() * offset,
    direction,
    length: side.length(),
    offset,
    span,
    runs_on_at_start: turn_between(corners[at].before.side.direction(), direction).kind() == :plain,
    runs_on_at_end: turn_between(direction, corners[next].after.side.direction()).kind() == :plain,
  }
}

fn Corner.has_edge_under(self, length: F64) -> Bool {
  @before.side.length() < length or @after.side.length() < length
}

// How many edges, from this one on, are under `long` in all. They leave three for an outline.
fn short_run_from(first: Size, edges: [MovedEdge], long: F64) -> Size {
  var count: Size = 0, length = 0.0
  while count + 3 < edges.size {
    length += edges[(first + count) % edges.size].length
    if length >= long { break }
    count += 1
  }

  count
}

// The edge before the corner `first`, and the edge after the corner `last`, meet at `point` once
// they're moved. There are `count` edges between them.
data Meeting { first: Size, last: Size, count: Size, point: Flat }

fn stopped_at_meetings(
  points: [List<Flat>],
  corners: [Corner],
  meetings: [Meeting?],
  long: F64,
) -> List<List<Flat>> {
  List.filled_by(corners.size, at => points[at].map(point => {
    meeting = meetings[at] else return point
    if corners[at].has_edge_under(long) and meeting.cuts_off(point, corners) {
      meeting.point
    } else {
      point
    }
  }))
}

fn Meeting.cuts_off(self, point: Flat, corners: [Corner]) -> Bool {
  corners[@first].before.cuts_off(point) or corners[@last].after.cuts_off(point)
}

// The widest meeting that each corner is within. `runs` has the short run from each edge.
fn find_meetings(edges: [MovedEdge], runs: [Size]) -> List<Meeting?> {
  var found: List<Meeting?> = List.filled(edges.size, none)
  for first, most in runs {
    meeting = widest_meeting(edges, first, most) else continue
    for step in 0..=meeting.count {
      edit widest = found[(first + step) % edges.size]
      if not (widest is some(other) and other.count >= meeting.count) { widest = meeting }
    }
  }

  found
}

fn widest_meeting(edges: [MovedEdge], first: Size, most: Size) -> Meeting? {
  for count in reverse 0..=most {
    point = meeting_point(edges, first, count) else continue
    return Meeting { first, last: (first + count) % edges.size, count, point }
  }

  none
}

// A lipped edge that's shorter than this many times its trim is taken to be part of a curve.
const curve_piece = 4.0

// Where the edges to either side of `count` others meet, if those are swallowed.
fn meeting_point(edges: [MovedEdge], first: Size, count: Size) -> Flat? {
  before = edges[(first + edges.size - 1) % edges.size]
  after = edges[(first + count) % edges.size]
  turn = turn_between(before.direction, after.direction)
  if turn.kind() is :inside | :tip { return none }

  // Two long edges each keep their square end at a shallow corner, and so do any that aren't
  // lipped.
  is_lipped = before.offset < 0.0 and after.offset < 0.0
  if turn.is_shallow() and not is_lipped { return none }
  if count == 0 and min(before.length, after.length) >= curve_piece * -before.offset { return none }

  apart = after.start - before.start
  (on_before, on_after) =
    (apart.cross(after.direction) / turn.sin, apart.cross(before.direction) / turn.sin)
  is_on_both = on_before >= before.span.from - negligible
    and (before.runs_on_at_end or on_before <= before.span.to + negligible)
    and (after.runs_on_at_start or on_after >= after.span.from - negligible)
    and on_after <= after.span.to + negligible
  if not is_on_both { return none }

  // A sharp tip keeps all its wood.
  var previous = before.direction
  for step in 0..=count {
    edge = edges[(first + step) % edges.size]
    if turn_between(previous, edge.direction).is_sharp() { return none }
    if step < count and not edge.is_swallowed_by(before, after) { return none }
    previous = edge.direction
  }

  before.start + before.direction * on_before
}

// Whether none of this edge is left inside the other two, and it has no wood of its own to keep.
fn MovedEdge.is_swallowed_by(self, before: MovedEdge, after: MovedEdge) -> Bool {
  is_curve_at_corner = before.runs_on_at_end or after.runs_on_at_start
  var left: Stretch? = Stretch { from: 0.0, to: @length }
  for (other, way) in [(before, 1.0), (after, -1.0)] {
    // At a shallow corner, the edge that moves farther out keeps its wood. So does a tab.
    turn = turn_between(other.direction, @direction)
    has_own_wood = if turn.is_shallow() { @offset > other.offset } else { turn.sin * way < 0.0 }
    if has_own_wood { return false }

    // Where a curve comes to a corner, its scatter is no reason for it not to stop.
    is_same_curve = is_curve_at_corner and turn.is_shallow() and @offset == other.offset
    slack = if is_same_curve { most_scatter } else { negligible }
    if left is some(stretch) { left = @part_inside(other, stretch, slack) }
  }

  left is none
}

// The part of a stretch of this edge that's at least `slack` inside the other.
fn MovedEdge.part_inside(self, other: MovedEdge, stretch: Stretch, slack: F64) -> Stretch? {
  inside = other.direction.cross(@start - other.start) - slack
  stretch.where_positive(inside, other.direction.cross(@direction))
}

// A flare is a swallowed edge that's drawn standing out beyond one of the two that meet, as a low
// bump's edges may be. That one has no right to its wood.
fn Meeting.passes_over_flare(self, at: Size, corners: [Corner]) -> Bool {
  edge = corners[at].after
  at != @last
    and not (edge.is_behind(corners[@first].before) and edge.is_behind(corners[@last].after))
}

// Whether all of it is behind the other's line, as they're drawn.
fn Move.is_behind(self, other: Move) -> Bool {
  max(other.side.side_of(@side.start), other.side.side_of(@side.end)) <= most_scatter
}

// The ends of what's left of a flare, once it's cut by each edge close by that it's behind.
fn ends_of_flare(at: Size, corners: [Corner], edges: [MovedEdge], long: F64) -> List<Flat> {
  (flare, drawn) = (edges[at], corners[at].after)
  var left = flare.span
  if left.length() <= 0.0 { return [] }

  // The next edges come first, since they often leave nothing.
  for step in 1..edges.size {
    index = (at + step) % edges.size
    other = corners[index].after
    if drawn.is_behind(other) and other.side.distance_to(drawn.side) < long {
      left = flare.part_inside(edges[index], left, slack: -negligible) else return []
    }
  }

  [left.from, left.to].map(distance => flare.start + flare.direction * distance)
}

// Whether the outline turns right back, at one corner or across the short edges of a blunt tip.
fn has_tip(edges: [MovedEdge], runs: [Size]) -> Bool {
  for first, count in runs {
    before = edges[(first + edges.size - 1) % edges.size]
    for step in 0..=count {
      after = edges[(first + step) % edges.size]
      if turn_between(before.direction, after.direction).is_sharp() { return true }
    }
  }

  false
}

// Near a sharp tip, trim can move a corner right through the other side. None comes off there.
fn stopped_at_tips(
  points: [List<Flat>],
  corners: [Corner],
  edges: [MovedEdge],
  long: F64,
) -> List<List<Flat>> {
  List.filled_by(corners.size, at => points[at].map(point => {
    corner = corners[at]
    is_stopped = corner.has_edge_under(long) and is_through_tip(point, corner, corners, edges)
    if is_stopped { corner.after.side.start } else { point }
  }))
}

fn is_through_tip(point: Flat, corner: Corner, corners: [Corner], edges: [MovedEdge]) -> Bool {
  if corner.before.offset > 0.0 or corner.after.offset > 0.0 { return false }

  ways = [corner.before.side.direction(), corner.after.side.direction()]
  for at, edge in edges {
    is_opposite = ways.any(way => turn_between(way, edge.direction).is_sharp())
    if is_opposite
        and edge.is_crossed(corner.after.side.start, point)
        and corners[at].after.cuts_off(point) {
      return true
    }
  }

  false
}

// Whether the way from one point to another leads out through this edge, as it's drawn.
fn MovedEdge.is_crossed(self, from: Flat, to: Flat) -> Bool {
  (near, far) =
    ((from - @start).cross(@direction) + @offset, (to - @start).cross(@direction) + @offset)
  near < -negligible
    and far > negligible
    and -negligible
      <= (from.mix(to, near / (near - far)) - @start).dot(@direction)
      <= @length + negligible
}

// The rest of this file says which of a corner's points may be given up.

// The wood has each of the points that the corner would have between long edges. One may be missing
// only if the corner has a short edge, and the point is outside some edge as that's moved.
spec fn keeps(wood: [Flat], points: [Flat], corner: Corner, corners: [Corner]) -> Bool {
  opaque

  every point in points {
    (any kept in wood { identical(kept, point) })
      or (has_short_edge(corner, corners) and is_cut_off(point, corners))
  }
}

// It's under ten times as long as some edge has to move.
spec fn has_short_edge(corner: Corner, corners: [Corner]) -> Bool {
  opaque

  any other in corners {
    corner.before.side.length() < 10.0 * other.after.offset.abs()
      or corner.after.side.length() < 10.0 * other.after.offset.abs()
  }
}

spec fn is_cut_off(point: Flat, corners: [Corner]) -> Bool {
  opaque

  any other in corners {
    is_outside(point, other.before) or is_outside(point, other.after)
  }
}

spec fn is_outside(point: Flat, edge: Move) -> Bool {
  (point - edge.side.start).dot(edge.side.outward()) > edge.offset + 0.0001
}
