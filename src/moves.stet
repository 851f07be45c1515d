// Moves an outline's edges in or out, and finds where its corners go.
part overruns, proofs/moves

import ./outline { Flat, Segment, is_direction, is_in_range, nearly_parallel, negligible }
import ./probe { Stretch }
import ./straights { Straight }

// The offset is outward, in millimeters.
pub data Move { side: Segment, offset: F64 }

// For each of an outline's pieces, the whole straight edge that it's in. That moves as far out as
// any of its pieces. `breaks` has the pieces that can't be joined to the one before.
pub fn joined(pieces: [Move], breaks: Set<Size>) -> List<Move> {
  proved require every piece in pieces { piece.is_sound() }
  claim result.size == pieces.size
  claim every at, piece in pieces { result[at].is_sound() and result[at].stands_for(piece) }

  var edges = copy pieces
  for straight in straights.find(pieces.map(piece => piece.side), breaks) {
    whole = moved_as_one(straight, pieces)
    for at in straight.pieces { edges[at] = whole }
  }

  edges
}

fn moved_as_one(straight: Straight, pieces: [Move]) -> Move {
  proved require every piece in pieces { piece.is_sound() }
  proved require straight.is_along(pieces.map(piece => piece.side))
  claim result.is_sound() and every at in straight.pieces { result.stands_for(pieces[at]) }

  farthest = straight.pieces.max_by(at => pieces[at].offset) else panic("it has pieces")
  Move { side: straight.side, offset: pieces[farthest].offset }
}

data Corner { before: Move, after: Move }

// An outline once its edges have moved. `unstopped` has where each corner would go if its edges
// were long, and `points` has the corners of the result, in order.
pub type Moved { corners: List<Corner>, unstopped: List<List<Flat>>, pub points: List<Flat> }

// The edges run counterclockwise. One that's given several times in a row is taken once.
pub fn apply(edges: [Move]) -> Moved {
  proved require every edge in edges { edge.is_sound() }
  claim reaches_every_corner(result.points, edges)

  corners = corners_between(edges)
  unstopped = corners.map(corner => {
    moved_corner(corner.before.side, corner.before.offset, corner.after.side, corner.after.offset)
  })

  kept = stopped(corners, unstopped)
  points = kept.flat_map(each => each)
  prove every at in 0..corners.size { gives_corner(points, at, corners) } by {
    joined_has_each(kept, at)
    more_wood_keeps(kept[at], points, unstopped[at], at, corners)
  }

  Moved { corners, unstopped, points }
}

// Whether moving edges in has left nothing of an outline of this size. Sides that have moved past
// each other turn it inside out, or turn every side around.
pub fn Moved.is_used_up(self, size: Flat) -> Bool {
  if not @corners.any(corner => corner.after.offset < 0.0) { return false }

  var is_any_side_left = false
  for at, corner in @corners {
    start = @unstopped[at][@unstopped[at].size - 1]
    end = @unstopped[(at + 1) % @corners.size][0]
    if (end - start).dot(corner.after.side.direction()) > 0.0 { is_any_side_left = true }
  }

  average_width = outline.area(@unstopped.join([])) / size.max_abs_component()
  not is_any_side_left or average_width < 0.1
}

// The corners between an outline's edges, given the edge that each of its pieces is in.
fn corners_between(edges: [Move]) -> List<Corner> {
  claim every at, after in edges {
    before = edges[if at == 0 { edges.size - 1 } else { at - 1 }]
    before == after or any corner in result { identical(corner, Corner { before, after }) }
  }

  claim if every edge in edges { edge.is_sound() } {
    every corner in result { corner.before.is_sound() and corner.after.is_sound() }
  }

  List
    .filled_by(edges.size, at => Corner {
      before: edges[if at == 0 { edges.size - 1 } else { at - 1 }],
      after: edges[at],
    })
    .filter(corner => corner.before != corner.after)
}

// How an outline turns from one direction to another. `sin` is positive around an outside corner.
data Turn { sin: F64, cos: F64 }

fn turn_between(incoming: Flat, outgoing: Flat) -> Turn {
  Turn { sin: incoming.cross(outgoing), cos: incoming.dot(outgoing) }
}

// Whether it's under 30 degrees, either way.
fn Turn.is_shallow(self) -> Bool { @cos > nearly_parallel }

// Whether it's over 150 degrees, either way.
fn Turn.is_sharp(self) -> Bool { @cos < -nearly_parallel }

type CornerKind =
  | inside  // It turns in, or runs straight on.
  | shallow
  | plain  // It turns out by 30 to 150 degrees, so its edges run on until they meet.
  | tip

fn Turn.kind(self) -> CornerKind {
  if @sin <= 0.0 {
    :inside
  } else if @is_shallow() {
    :shallow
  } else if @is_sharp() {
    :tip
  } else {
    :plain
  }
}

// Where the corner between two sides goes when each moves outward by its offset. One corner may
// become several points.
fn moved_corner(
  before: Segment,
  before_offset: F64,
  after: Segment,
  after_offset: F64,
) -> List<Flat> {
  proved require before.is_sound(),
    after.is_sound(),
    before_offset.abs() <= 2e4,
    after_offset.abs() <= 2e4
  claim clears_corner(result, before, before_offset, after, after_offset)

  corner = after.start
  (incoming, outgoing) = (before.direction(), after.direction())
  turn = turn_between(incoming, outgoing)
  ends = [corner + before.outward() * before_offset, corner + after.outward() * after_offset]
  proof stepping_clears(corner, incoming, before_offset)
  proof stepping_clears(corner, outgoing, after_offset)
  match turn.kind() {
    :inside => [ends[0], ends[1]]  // It never reaches the outside of the blank.
    :shallow => {
      bisector = (before.outward() + after.outward()) / (1.0 + turn.cos)
      proof bisecting_clears(corner, incoming, before_offset, outgoing, after_offset)
      [ends[0], corner + bisector * max(before_offset, after_offset), ends[1]]
    }
    :plain => {
      proof meeting_clears(corner, incoming, before_offset, outgoing, after_offset)
      [corner + (incoming * after_offset - outgoing * before_offset) / turn.sin]
    }
    :tip => {
      // It keeps all its wood, and any extra is squared off beyond it.
      extra = max(max(before_offset, after_offset), 0.0)
      proof squaring_off_clears(corner, incoming, max(before_offset, 0.0), extra)
      proof squaring_off_clears(corner, outgoing, max(after_offset, 0.0), extra)
      [
        corner + before.outward() * max(before_offset, 0.0) + incoming * extra,
        corner + after.outward() * max(after_offset, 0.0) - outgoing * extra,
      ]
    }
  }
}

// The rest of this file says where an outline has to reach once its edges have moved.

pub spec fn Move.is_sound(self) -> Bool { @side.is_sound() and @offset.abs() <= 2e4 }

// It's the piece itself, or an edge in line with that which moves at least as far out.
pub spec fn Move.stands_for(self, piece: Move) -> Bool {
  opaque

  identical(self, piece) or (@offset >= piece.offset and straights.is_in_line(piece.side, @side))
}

// The wood has the points that give both edges their offsets, at every corner that doesn't just
// split an edge. Beside a short edge, it may lack those that are cut off.
pub spec fn reaches_every_corner(wood: [Flat], edges: [Move]) -> Bool {
  opaque

  corners = corners_between(edges)
  every at in 0..corners.size { gives_corner(wood, at, corners) }
}

spec fn gives_corner(wood: [Flat], at: Int, corners: [Corner]) -> Bool {
  opaque

  Corner { before, after } = corners.get(at) else return false
  before.is_sound() and after.is_sound() and {
    points = moved_corner(before.side, before.offset, after.side, after.offset)
    clears_corner(points, before.side, before.offset, after.side, after.offset)
      and keeps(wood, points, at, corners)
  }
}

spec fn clears_corner(
  wood: [Flat],
  before: Segment,
  before_offset: F64,
  after: Segment,
  after_offset: F64,
) -> Bool {
  opaque

  (corner, incoming, outgoing) = (after.start, before.direction(), after.direction())
  (sin, cos) = (incoming.cross(outgoing), incoming.dot(outgoing))

  // Where the outline runs nearly straight on or turns in, each edge has its offset to its very
  // end.
  has_both_ends = (any point in wood { is_square_out(point - corner, incoming, before_offset) })
    and (any point in wood { is_square_out(point - corner, outgoing, after_offset) })

  // Around an outside corner, one point is past both moved edges, so nothing between them is cut
  // off.
  has_apex = any point in wood {
    is_out(point - corner, incoming, before_offset)
      and is_out(point - corner, outgoing, after_offset)
  }

  // A sharp tip loses nothing to trim, and the wood runs on past it by the larger offset.
  past = max(max(before_offset, after_offset), 0.0)
  has_square_tip = (any point in wood {
    is_out(point - corner, incoming, max(before_offset, 0.0))
      and is_on(point - corner, incoming, past)
  })
    and (any point in wood {
      is_out(point - corner, outgoing, max(after_offset, 0.0))
        and is_back(point - corner, outgoing, past)
    })

  if sin <= 0.0 {
    has_both_ends
  } else if cos > 0.866 {
    has_both_ends and has_apex
  } else if cos < -0.866 {
    has_square_tip
  } else {
    has_apex
  }
}

// These measure a step from an edge that runs in `direction`, and allow 0.001 mm for rounding. The
// outline runs counterclockwise, so out is to the right.
spec fn is_out(step: Flat, direction: Flat, distance: F64) -> Bool {
  opaque

  step.cross(direction) >= distance - 0.001
}

spec fn is_square_out(step: Flat, direction: Flat, distance: F64) -> Bool {
  opaque

  (step.cross(direction) - distance).abs() <= 0.001 and step.dot(direction).abs() <= 0.001
}

spec fn is_on(step: Flat, direction: Flat, distance: F64) -> Bool {
  opaque

  step.dot(direction) >= distance - 0.001
}

spec fn is_back(step: Flat, direction: Flat, distance: F64) -> Bool {
  opaque

  step.dot(direction) <= 0.001 - distance
}
