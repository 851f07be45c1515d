// Short edges near a corner can be swallowed when an outline's edges move. The edges to either side
// then meet each other, and the wood has to stop there.
part of moves

// Whether a point is outside this edge, once that's moved.
fn Move.cuts_off(self, point: Flat) -> Bool { @side.distance_outside(point) > @offset + negligible }

// Rounding turns a fine curve's pieces a little, so that they stray this far from one another's
// lines, and move past one another.
const most_scatter = 0.2

// `points` has where each corner goes if its edges are long. Wood that a short edge would carry
// past another edge stops at that edge.
fn stopped(corners: [Corner], points: [List<Flat>]) -> List<List<Flat>> {
  proved require points.size == corners.size, are_sound(corners)
  claim result.size == corners.size
  claim every at in 0..corners.size { keeps(result[at], points[at], at, corners) }

  // If they all move out together, none gets shorter at an outside corner.
  if corners.all(corner => 0.0 <= corner.before.offset == corner.after.offset) {
    return copy points
  }

  // Nothing longer is swallowed, even at a corner that's nearly a sharp tip.
  long = 10.0 * (corners.map(corner => corner.after.offset.abs()).max() else 0.0)
  edges = List.filled_by(corners.size, at => edge_after(at, corners, points))
  runs = List.filled_by(edges.size, first => short_run_from(first, edges, long))
  meetings = find_meetings(edges, runs)
  proof meetings_are_around(meetings, edges, runs, long, corners)
  var kept = stopped_at_meetings(points, corners, meetings, long)
  if has_tip(edges, runs) { kept = stopped_at_tips(kept, corners, edges, long) }
  for at, meeting in meetings {
    invariant kept.size == corners.size
    invariant every each in 0..corners.size { keeps(kept[each], points[each], each, corners) }

    if meeting is some(around) and around.passes_over_flare(at, corners) {
      kept[at].append(ends_of_flare(at, edges, long))
    }
  }

  kept
}

// An edge once it's moved. `span` is how far along it the corners at its ends reach. At a corner
// where it runs on to meet the next edge, it can run on to meet a later one too.
type MovedEdge {
  drawn: Move,
  start: Flat,
  direction: Flat,
  length: F64,
  span: Stretch,
  runs_on_at_start: Bool,
  runs_on_at_end: Bool,
}
  claim identical(@start, @drawn.side.start + @drawn.side.outward() * @drawn.offset)
  claim identical(@direction, @drawn.side.direction()) and identical(@length, @drawn.side.length())

fn edge_after(at: Size, corners: [Corner], points: [List<Flat>]) -> MovedEdge {
  claim identical(result.drawn, corners[at].after)

  (next, Move { side, offset }) = (wrapped(at + 1, corners.size), corners[at].after)
  direction = side.direction()
  var span = Stretch { from: F64.infinity(), to: -F64.infinity() }
  for point in points[at] {
    span.from = min(span.from, (point - side.start).dot(direction))
  }

  for point in points[next] { span.to = max(span.to, (point - side.start).dot(direction)) }
  MovedEdge {
    drawn: corners[at].after,
    start: side.start + side.outward() * offset,
    direction,
    length: side.length(),
    span,
    runs_on_at_start: turn_between(corners[at].before.side.direction(), direction).kind() == :plain,
    runs_on_at_end: turn_between(direction, corners[next].after.side.direction()).kind() == :plain,
  }
}

// A position that may have gone past the end of a ring, once.
fn wrapped(position: Int, size: Size) -> Int {
  if position < size { position } else { position - size }
}

fn Corner.has_edge_under(self, length: F64) -> Bool {
  @before.side.length() < length or @after.side.length() < length
}

// How many edges, from this one on, are under `long` in all. They leave three for an outline.
fn short_run_from(first: Size, edges: [MovedEdge], long: F64) -> Size {
  proved require first < edges.size, long >= 0.0, every edge in edges { edge.drawn.is_sound() }
  claim is_run_under(long, first, result, edges)

  var count: Size = 0, length = 0.0
  while count + 3 < edges.size {
    invariant length >= 0.0 and is_run_under(long, first, count, edges)

    length += edges[wrapped(first + count, edges.size)].length
    if length >= long { break }
    count += 1
  }

  count
}

// The edge before the corner `first`, and the edge after the corner `last`, meet at `point` once
// they're moved. There are `count` edges between them.
data Meeting { first: Size, last: Size, count: Size, point: Flat }

fn stopped_at_meetings(
  points: [List<Flat>],
  corners: [Corner],
  meetings: [Meeting?],
  long: F64,
) -> List<List<Flat>> {
  proved require points.size == corners.size,
    are_around(meetings, corners),
    bounds_short_edges(long, corners)
  claim all_replace(result, points, corners)

  List.filled_by(corners.size, at => points[at].map(point => {
    meeting = meetings[at] else return point
    if corners[at].has_edge_under(long) and meeting.cuts_off(point, corners) {
      meeting.point
    } else {
      point
    }
  }))
}

fn Meeting.cuts_off(self, point: Flat, corners: [Corner]) -> Bool {
  corners[@first].before.cuts_off(point) or corners[@last].after.cuts_off(point)
}

// The widest meeting that each corner is within. `runs` has the short run from each edge.
fn find_meetings(edges: [MovedEdge], runs: [Size]) -> List<Meeting?> {
  proved require runs.size == edges.size, every most in runs { most < edges.size }
  claim are_found_in(result, edges, runs)

  var found: List<Meeting?> = List.filled(edges.size, none)
  for first, most in runs {
    meeting = widest_meeting(edges, first, most) else continue
    for step in 0..=meeting.count {
      edit widest = found[wrapped(first + step, edges.size)]
      if not (widest is some(other) and other.count >= meeting.count) { widest = meeting }
    }
  }

  found
}

fn widest_meeting(edges: [MovedEdge], first: Size, most: Size) -> Meeting? {
  proved require first < edges.size, most < edges.size
  claim if result is some(meeting) {
    meeting.first == first and meeting.count <= most and meeting.is_between(edges)
  }

  for count in reverse 0..=most {
    point = meeting_point(edges, first, count) else continue
    return Meeting { first, last: wrapped(first + count, edges.size), count, point }
  }

  none
}

// A lipped edge that's shorter than this many times its trim is taken to be part of a curve.
const curve_piece = 4.0

// Where the edges to either side of `count` others meet, if those are swallowed.
fn meeting_point(edges: [MovedEdge], first: Size, count: Size) -> Flat? {
  proved require first < edges.size, count < edges.size
  claim if result is some(point) { is_meeting_point(point, first, count, edges) }

  before = edges[wrapped(first + edges.size - 1, edges.size)]
  after = edges[wrapped(first + count, edges.size)]
  turn = turn_between(before.direction, after.direction)
  if turn.kind() is :inside | :tip { return none }

  // Two long edges each keep their square end at a shallow corner, and so do any that aren't
  // lipped.
  is_lipped = before.drawn.offset < 0.0 and after.drawn.offset < 0.0
  if turn.is_shallow() and not is_lipped { return none }
  if count == 0 and min(before.length, after.length) >= curve_piece * -before.drawn.offset {
    return none
  }

  apart = after.start - before.start
  (on_before, on_after) =
    (apart.cross(after.direction) / turn.sin, apart.cross(before.direction) / turn.sin)
  is_on_both = on_before >= before.span.from - negligible
    and (before.runs_on_at_end or on_before <= before.span.to + negligible)
    and (after.runs_on_at_start or on_after >= after.span.from - negligible)
    and on_after <= after.span.to + negligible
  if not is_on_both { return none }

  // A sharp tip keeps all its wood.
  var previous = before.direction
  for step in 0..=count {
    edge = edges[wrapped(first + step, edges.size)]
    if turn_between(previous, edge.direction).is_sharp() { return none }
    if step < count and not edge.is_swallowed_by(before, after) { return none }
    previous = edge.direction
  }

  before.start + before.direction * on_before
}

// Whether none of this edge is left inside the other two, and it has no wood of its own to keep.
fn MovedEdge.is_swallowed_by(self, before: MovedEdge, after: MovedEdge) -> Bool {
  claim if result { has_no_wood_beyond(@drawn, before.drawn, after.drawn) }

  if @is_tab_between(before, after) or @moves_past(before) or @moves_past(after) { return false }

  is_at_corner = before.runs_on_at_end or after.runs_on_at_start
  whole = Stretch { from: 0.0, to: @length }
  left = @part_inside(before, whole, @slack_against(before, is_at_corner)) else return true
  @part_inside(after, left, @slack_against(after, is_at_corner)) is none
}

// Whether it turns out from the edge before, or back to the edge after, by 30 degrees or more.
fn MovedEdge.is_tab_between(self, before: MovedEdge, after: MovedEdge) -> Bool {
  (first, second) =
    (turn_between(before.direction, @direction), turn_between(after.direction, @direction))
  (not first.is_shallow() and first.sin < 0.0) or (not second.is_shallow() and second.sin > 0.0)
}

// At a shallow corner, the edge that moves farther out keeps its wood.
fn MovedEdge.moves_past(self, other: MovedEdge) -> Bool {
  turn_between(other.direction, @direction).is_shallow() and @drawn.offset > other.drawn.offset
}

// Where a curve comes to a corner, its scatter is no reason for it not to stop.
fn MovedEdge.slack_against(self, other: MovedEdge, is_at_corner: Bool) -> F64 {
  is_same_curve =
    turn_between(other.direction, @direction).is_shallow() and @drawn.offset == other.drawn.offset
  if is_at_corner and is_same_curve { most_scatter } else { negligible }
}

// The part of a stretch of this edge that's at least `slack` inside the other.
fn MovedEdge.part_inside(self, other: MovedEdge, stretch: Stretch, slack: F64) -> Stretch? {
  inside = other.direction.cross(@start - other.start) - slack
  stretch.where_positive(inside, other.direction.cross(@direction))
}

// A flare is a swallowed edge that's drawn standing out beyond one of the two that meet, as a low
// bump's edges may be. That one has no right to its wood.
fn Meeting.passes_over_flare(self, at: Size, corners: [Corner]) -> Bool {
  edge = corners[at].after
  at != @last
    and not (edge.is_behind(corners[@first].before) and edge.is_behind(corners[@last].after))
}

// Whether all of it is behind the other's line, as they're drawn.
fn Move.is_behind(self, other: Move) -> Bool {
  max(other.side.distance_outside(@side.start), other.side.distance_outside(@side.end))
    <= most_scatter
}

// The ends of what's left of a flare, once it's cut by each edge close by that it's behind.
fn ends_of_flare(at: Size, edges: [MovedEdge], long: F64) -> List<Flat> {
  flare = edges[at]
  var left = flare.span
  if left.length() <= 0.0 { return [] }

  // The next edges come first, since they often leave nothing.
  for step in 1..edges.size {
    other = edges[wrapped(at + step, edges.size)]
    if flare.drawn.is_behind(other.drawn)
        and other.drawn.side.distance_to(flare.drawn.side) < long {
      left = flare.part_inside(other, left, slack: -negligible) else return []
    }
  }

  [left.from, left.to].map(distance => flare.start + flare.direction * distance)
}

// Whether the outline turns right back, at one corner or across the short edges of a blunt tip.
fn has_tip(edges: [MovedEdge], runs: [Size]) -> Bool {
  for first, count in runs {
    before = edges[wrapped(first + edges.size - 1, edges.size)]
    for step in 0..=count {
      after = edges[wrapped(first + step, edges.size)]
      if turn_between(before.direction, after.direction).is_sharp() { return true }
    }
  }

  false
}

// Near a sharp tip, trim can move a corner right through the other side. None comes off there.
fn stopped_at_tips(
  points: [List<Flat>],
  corners: [Corner],
  edges: [MovedEdge],
  long: F64,
) -> List<List<Flat>> {
  proved require points.size == corners.size,
    are_edges_after(edges, corners),
    are_sound(corners),
    bounds_short_edges(long, corners)
  claim result.size == corners.size
  claim every at in 0..corners.size {
    result[at].size == points[at].size and every index, point in points[at] {
      identical(result[at][index], point)
        or is_stopped_at_tip(result[at][index], point, corners[at], corners)
    }
  }

  List.filled_by(corners.size, at => points[at].map(point => {
    corner = corners[at]
    is_stopped = corner.has_edge_under(long) and is_through_tip(point, corner, edges)
    if is_stopped { corner.after.side.start } else { point }
  }))
}

fn is_through_tip(point: Flat, corner: Corner, edges: [MovedEdge]) -> Bool {
  claim if result {
    not corner.before.offset > 0.0
      and not corner.after.offset > 0.0
      and any edge in edges { is_outside(point, edge.drawn) }
  }

  if corner.before.offset > 0.0 or corner.after.offset > 0.0 { return false }

  ways = [corner.before.side.direction(), corner.after.side.direction()]
  edges.any(edge => {
    ways.any(way => turn_between(way, edge.direction).is_sharp())
      and edge.is_crossed(corner.after.side.start, point)
      and edge.drawn.cuts_off(point)
  })
}

// Whether the way from one point to another leads out through this edge, as it's drawn.
fn MovedEdge.is_crossed(self, from: Flat, to: Flat) -> Bool {
  (near, far) = (
    (from - @start).cross(@direction) + @drawn.offset,
    (to - @start).cross(@direction) + @drawn.offset,
  )
  near < -negligible
    and far > negligible
    and -negligible
      <= (from.mix(to, near / (near - far)) - @start).dot(@direction)
      <= @length + negligible
}

// The rest of this file says which of a corner's points may be given up, and for what.

// The wood has each of the points that the corner at `at` would have between long edges, or a point
// that may take its place.
spec fn keeps(wood: [Flat], points: [Flat], at: Int, corners: [Corner]) -> Bool {
  every point in points {
    any kept in wood { may_replace(kept, point, at, corners) }
  }
}

spec fn may_replace(kept: Flat, point: Flat, at: Int, corners: [Corner]) -> Bool {
  opaque

  0 <= at < corners.size
    and (identical(kept, point) or {
      corner = corners[at]
      (is_short(corner.before, corners) or is_short(corner.after, corners))
        and is_cut_off(point, corners)
        and (is_untrimmed(kept, corner) or any meeting: Meeting {
          meeting.has(at, corners.size)
            and meeting.is_of_next_edges(corners)
            and meeting.is_passed_by(point, corners)
            and identical(kept, meeting.point)
        })
    })
}

// It's under ten times as long as some edge has to move.
spec fn is_short(edge: Move, corners: [Corner]) -> Bool {
  opaque

  any other in corners { edge.side.length() < 10.0 * other.after.offset.abs() }
}

spec fn is_cut_off(point: Flat, corners: [Corner]) -> Bool {
  opaque

  any other in corners {
    is_outside(point, other.before) or is_outside(point, other.after)
  }
}

spec fn is_outside(point: Flat, edge: Move) -> Bool {
  (point - edge.side.start).dot(edge.side.outward()) > edge.offset + 0.0001
}

// It's the corner as drawn, and neither of its edges needs more than that.
spec fn is_untrimmed(kept: Flat, corner: Corner) -> Bool {
  identical(kept, corner.after.side.start)
    and corner.before.offset <= 0.0
    and corner.after.offset <= 0.0
}

// Whether the corner at `at` is between its two edges, in a ring of this size.
spec fn Meeting.has(self, at: Int, size: Int) -> Bool {
  @first <= at <= @first + @count or at + size <= @first + @count
}

spec fn Meeting.is_passed_by(self, point: Flat, corners: [Corner]) -> Bool {
  @first < corners.size
    and @last < corners.size
    and (is_outside(point, corners[@first].before) or is_outside(point, corners[@last].after))
}

// Its point is where its two edges cross as they're moved. Every edge between them is short, and
// has no wood of its own.
spec fn Meeting.is_of_next_edges(self, corners: [Corner]) -> Bool {
  opaque

  @first < corners.size
    and @count < corners.size
    and @last == on_from(@first, @count, corners.size)
    and {
      before = corners[on_from(@first, corners.size - 1, corners.size)].after
      after = corners[@last].after
      identical(@point, crossing(before, after)) and every step in 0..@count {
        between = corners[on_from(@first, step, corners.size)].after
        is_short(between, corners) and has_no_wood_beyond(between, before, after)
      }
    }
}

spec fn on_from(first: Int, steps: Int, size: Int) -> Int {
  if first + steps >= size { first + steps - size } else { first + steps }
}

spec fn crossing(before: Move, after: Move) -> Flat {
  opaque

  start = before.side.start + before.side.outward() * before.offset
  apart = after.side.start + after.side.outward() * after.offset - start
  (incoming, outgoing) = (before.side.direction(), after.side.direction())
  start + incoming * (apart.cross(outgoing) / incoming.cross(outgoing))
}

// It isn't a tab's side, which turns out from the edge before or back to the edge after by 30
// degrees or more. Nor does it move farther out than one of those that it's nearly in line with.
spec fn has_no_wood_beyond(edge: Move, before: Move, after: Move) -> Bool {
  opaque

  (own, incoming, outgoing) =
    (edge.side.direction(), before.side.direction(), after.side.direction())
  is_proud = (incoming.dot(own) > 0.866 and edge.offset > before.offset)
    or (outgoing.dot(own) > 0.866 and edge.offset > after.offset)
  is_tab = (incoming.dot(own) <= 0.866 and incoming.cross(own) < 0.0)
    or (outgoing.dot(own) <= 0.866 and outgoing.cross(own) > 0.0)
  not is_proud and not is_tab
}
