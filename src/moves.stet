// An outline's edges, each with how far it has to move. A straight edge moves as one, however many
// pieces it's drawn in.
import ./outline { Flat, Segment, negligible }
import ./straights { Straight }

// The offset is outward, in millimeters.
pub data Move { side: Segment, offset: F64 }

pub data Corner { before: Move, after: Move }

pub spec fn Move.is_sound(self) -> Bool { @side.is_sound() and @offset.abs() <= 2e4 }

// Whether a point is outside this edge, once that's moved.
pub fn Move.cuts_off(self, point: Flat) -> Bool { @side.side_of(point) > @offset + negligible }

// For each of an outline's pieces, the whole straight edge that it's in. That moves as far out as
// any of its pieces. `breaks` has the pieces that can't be joined to the one before.
pub fn joined(pieces: [Move], breaks: Set<Size>) -> List<Move> {
  proved require every piece in pieces { piece.is_sound() }
  claim result.size == pieces.size
  claim every at, piece in pieces { result[at].is_sound() and result[at].stands_for(piece) }

  var edges = copy pieces
  for straight in straights.find(pieces.map(piece => piece.side), breaks) {
    whole = moved_as_one(straight, pieces)
    for at in straight.pieces { edges[at] = whole }
  }

  edges
}

fn moved_as_one(straight: Straight, pieces: [Move]) -> Move {
  proved require every piece in pieces { piece.is_sound() }
  proved require straight.is_along(pieces.map(piece => piece.side))
  claim result.is_sound() and every at in straight.pieces { result.stands_for(pieces[at]) }

  farthest = straight.pieces.max_by(at => pieces[at].offset) else panic("it has pieces")
  Move { side: straight.side, offset: pieces[farthest].offset }
}

// The corners between an outline's edges, given the edge that each of its pieces is in.
pub fn corners_of(edges: [Move]) -> List<Corner> {
  claim every at, after in edges {
    before = edges[if at == 0 { edges.size - 1 } else { at - 1 }]
    before == after or any corner in result { identical(corner, Corner { before, after }) }
  }

  claim if every edge in edges { edge.is_sound() } {
    every corner in result { corner.before.is_sound() and corner.after.is_sound() }
  }

  List
    .filled_by(edges.size, at => Corner {
      before: edges[if at == 0 { edges.size - 1 } else { at - 1 }],
      after: edges[at],
    })
    .filter(corner => corner.before != corner.after)
}

// It's the piece itself, or an edge in line with that which moves at least as far out.
pub spec fn Move.stands_for(self, piece: Move) -> Bool {
  opaque

  identical(self, piece) or (@offset >= piece.offset and straights.is_in_line(piece.side, @side))
}
