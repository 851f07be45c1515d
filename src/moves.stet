// An outline's edges, each with how far it has to move. A straight edge moves as one, however many
// pieces it's drawn in.
import ./outline { Flat, Segment, nearly_parallel, negligible }

// The offset is outward, in millimeters.
pub data Move { side: Segment, offset: F64 }

pub data Corner { before: Move, after: Move }

pub spec fn Move.is_sound(self) -> Bool { @side.is_sound() and @offset.abs() <= 2e4 }

// Whether a point is outside this edge, once that's moved.
pub fn Move.cuts_off(self, point: Flat) -> Bool { @side.side_of(point) > @offset + negligible }

// Rounding a model to 0.01 mm can put a corner this far off the straight edge that it's on.
const most_stray = 0.02

// For each of an outline's pieces, the whole straight edge that it's in. That moves as far out as
// any of its pieces. `may_join` says whether a piece can be one with the piece before it.
pub fn joined(pieces: [Move], may_join: [Bool]) -> List<Move> {
  proved require every piece in pieces { piece.is_sound() }
  claim result.size == pieces.size
  claim every at, piece in pieces { result[at].is_sound() and result[at].stands_for(piece) }

  // Exact splits go first, since they're joined even in a run that's a curve as a whole.
  var edges = copy pieces
  for stray in [negligible, most_stray] {
    found = runs(pieces.size, at => may_join[at] and is_straight_into(pieces, at, stray))
    for run in found.flat_map(each => between_kinks(pieces, each)) {
      whole = whole_of(pieces, run) else continue
      for at in run { edges[at] = whole }
    }
  }

  edges
}

fn is_straight_into(pieces: [Move], at: Size, stray: F64) -> Bool {
  (before, after) = (pieces[(at + pieces.size - 1) % pieces.size].side, pieces[at].side)
  before.direction().dot(after.direction()) > nearly_parallel
    and Segment { start: before.start, end: after.end }.side_of(after.start).abs() <= stray
}

// The runs of positions around a ring, in which each carries on from the one before.
fn runs(count: Size, carries_on: fn(Size) -> Bool) -> List<List<Size>> {
  var found = List<List<Size>>()
  for first in 0..count {
    if carries_on(first) { continue }
    var run: List<Size> = [first]
    while carries_on((first + run.size) % count) { run.push((first + run.size) % count) }
    found.push(run)
  }

  found
}

// A kink looks straight beside a very short piece, so a run is parted at the corner that's farthest
// off its line. A short run has to be well off, or a fine curve would be parted until each bit of
// it passed for straight, and its ends would point the wrong way.
fn between_kinks(pieces: [Move], run: [Size]) -> List<List<Size>> {
  if run.size < 2 { return [] }

  chord = Segment { start: pieces[run[0]].side.start, end: pieces[run[run.size - 1]].side.end }
  strays = run.map(at => chord.side_of(pieces[at].side.start).abs())
  least = if chord.length() < 200.0 { 10.0 * most_stray } else { most_stray }
  if strays.find_max_by(stray => stray) is some(at) and strays[at] > least {
    between_kinks(pieces, run[..at]) + between_kinks(pieces, run[at..])
  } else {
    [copy run]
  }
}

// Returns none unless the run is straight.
fn whole_of(pieces: [Move], run: [Size]) -> Move? {
  proved require every piece in pieces { piece.is_sound() }
  claim if result is some(whole) {
    whole.is_sound() and every at in run { at < pieces.size and whole.stands_for(pieces[at]) }
  }

  own = run.map(at => pieces[at])
  side = Segment { start: (try own.first()).side.start, end: (try own.last()).side.end }
  offset = (try own.max_by(piece => piece.offset)).offset
  is_straight = side.length() >= 0.001 and own.all(piece => {
    side.side_of(piece.side.start).abs() <= most_stray
      and side.side_of(piece.side.end).abs() <= most_stray
  })

  if is_straight { Move { side, offset } } else { none }
}

// The corners between an outline's edges, given the edge that each of its pieces is in.
pub fn corners_of(edges: [Move]) -> List<Corner> {
  claim every at, after in edges {
    before = edges[if at == 0 { edges.size - 1 } else { at - 1 }]
    before == after or any corner in result { identical(corner, Corner { before, after }) }
  }

  claim if every edge in edges { edge.is_sound() } {
    every corner in result { corner.before.is_sound() and corner.after.is_sound() }
  }

  List
    .filled_by(edges.size, at => Corner {
      before: edges[if at == 0 { edges.size - 1 } else { at - 1 }],
      after: edges[at],
    })
    .filter(corner => corner.before != corner.after)
}

// It's the piece itself, or an edge in line with that which moves at least as far out.
pub spec fn Move.stands_for(self, piece: Move) -> Bool {
  opaque

  identical(self, piece)
    or (@offset >= piece.offset
      and (piece.side.start - @side.start).dot(@side.outward()).abs() <= 0.02
      and (piece.side.end - @side.start).dot(@side.outward()).abs() <= 0.02)
}
