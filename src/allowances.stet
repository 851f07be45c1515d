// Works out the wood that a part needs, by moving each of its edges in or out.
part proofs/allowances

import ./edges { Treatment }
import ./model { Allowance }
import ./moves { Corner, Move }
import ./outline { Flat, Segment, is_direction, is_in_range, nearly_parallel }
import ./overruns
import ./slab { Slab }

pub data Allowances { trim: Allowance, hull: Allowance }

// The model gives the finished size, so trim takes the place of some of the panel.
pub fn Allowances.offset(self, treatment: Treatment) -> F64 {
  claim result.abs() <= 2e4 and @is_owed(treatment, result)

  // A beveled edge has to be shaped by hand, so it keeps all its wood even if part of it shows.
  if treatment.bevels.max_by(bevel => bevel.overhang()) is some(widest) { return widest.overhang() }

  match treatment.finish {
    :shown => -@trim
    :hidden => 0.0
    :hull => @hull
  }
}

// Returns the corners of the wood that the blank has to hold.
pub fn Allowances.wood_for(self, slab: Slab, treatments: [Treatment]) -> List<Flat> {
  proved require slab.is_sound(), treatments.size == slab.sides.size
  claim if succeeds { @is_enough(result, slab, treatments) }

  corners = moves.corners_of(@edges_for(slab, treatments))
  points = moved_corners(corners)
  if corners.any(corner => corner.after.offset < 0.0) and is_used_up(slab, corners, points) {
    slab.panel.refuse(:all_trim)
  }

  kept = overruns.stopped(corners, points)
  wood = kept.flat_map(each => each)
  prove every at, corner in corners { gives_corner(wood, corner, corners) } by {
    joined_has_each(kept, at)
    more_wood_keeps(kept[at], wood, points[at], corner, corners)
  }

  wood
}

// For each side of the outline, the straight edge with one finish that it's in.
fn Allowances.edges_for(self, slab: Slab, treatments: [Treatment]) -> List<Move> {
  proved require slab.is_sound(), treatments.size == slab.sides.size
  claim result.size == slab.outline.to
  claim every at, edge in result {
    edge.is_sound()
      and edge.stands_for(Move { side: slab.sides[at], offset: @offset(treatments[at]) })
  }

  count = slab.outline.to
  var changes_of_finish = Set<Size>()
  for at in 0..count {
    if treatments[at].finish != treatments[(at + count - 1) % count].finish {
      changes_of_finish.add(at)
    }
  }

  pieces =
    List.filled_by(count, at => Move { side: slab.sides[at], offset: @offset(treatments[at]) })
  moves.joined(pieces, changes_of_finish)
}

// Where each of an outline's corners goes, if its edges are long.
pub fn moved_corners(corners: [Corner]) -> List<List<Flat>> {
  proved require every corner in corners { corner.before.is_sound() and corner.after.is_sound() }

  corners.map(corner => {
    moved_corner(corner.before.side, corner.before.offset, corner.after.side, corner.after.offset)
  })
}

// Where the corner between two sides goes when each moves outward by its offset. One corner may
// become several points.
fn moved_corner(
  before: Segment,
  before_offset: F64,
  after: Segment,
  after_offset: F64,
) -> List<Flat> {
  proved require before.is_sound(),
    after.is_sound(),
    before_offset.abs() <= 2e4,
    after_offset.abs() <= 2e4
  claim clears_corner(result, before, before_offset, after, after_offset)

  corner = after.start
  spec (incoming, outgoing) = (before.direction(), after.direction())
  sin = before.direction().cross(after.direction())
  cos = before.direction().dot(after.direction())
  step: List<Flat> = [
    corner + before.outward() * before_offset,
    corner + after.outward() * after_offset,
  ]
  proof stepping_clears(corner, incoming, before_offset)
  proof stepping_clears(corner, outgoing, after_offset)
  if sin <= 0.0 { return step }  // An inside corner never reaches the outside of the blank.

  if cos > nearly_parallel {
    bisector = (before.outward() + after.outward()) / (1.0 + cos)
    proof bisecting_clears(corner, incoming, before_offset, outgoing, after_offset)
    return [step[0], corner + bisector * max(before_offset, after_offset), step[1]]
  }

  if cos < -nearly_parallel {
    // A sharp tip keeps all its wood, and any extra is squared off beyond it.
    extra = max(max(before_offset, after_offset), 0.0)
    proof squaring_off_clears(corner, incoming, max(before_offset, 0.0), extra)
    proof squaring_off_clears(corner, outgoing, max(after_offset, 0.0), extra)
    return [
      corner + before.outward() * max(before_offset, 0.0) + before.direction() * extra,
      corner + after.outward() * max(after_offset, 0.0) - after.direction() * extra,
    ]
  }

  // The two sides run on until they meet.
  proof meeting_clears(corner, incoming, before_offset, outgoing, after_offset)
  [corner + (before.direction() * after_offset - after.direction() * before_offset) / sin]
}

// Sides that have moved past each other turn the outline inside out, or turn every side around.
fn is_used_up(slab: Slab, corners: [Corner], points: [List<Flat>]) -> Bool {
  var is_any_side_left = false
  for at, corner in corners {
    start = points[at][points[at].size - 1]
    end = points[(at + 1) % corners.size][0]
    if (end - start).dot(corner.after.side.direction()) > 0.0 { is_any_side_left = true }
  }

  average_width = outline.area(points.join([])) / slab.size().max_abs_component()
  not is_any_side_left or average_width < 0.1
}

// The rest of this file says what wood a part has to be given.

// How far an edge has to move out. A beveled one reaches the longest face of any of its bevels.
spec fn Allowances.is_owed(self, treatment: Treatment, offset: F64) -> Bool {
  if treatment.bevels.size > 0 {
    return offset >= 0.0
      and (every bevel in treatment.bevels { offset >= bevel.front and offset >= bevel.back })
      and (offset == 0.0
        or any bevel in treatment.bevels { offset == bevel.front or offset == bevel.back })
  }

  match treatment.finish {
    :shown => offset == -@trim
    :hidden => offset == 0.0
    :hull => offset == @hull
  }
}

// The wood has the points that give both edges what they're owed, at every corner of the outline
// that doesn't just split an edge. Beside a short edge, it may lack those that are cut off.
pub spec fn Allowances.is_enough(self, wood: [Flat], slab: Slab, treatments: [Treatment]) -> Bool {
  opaque

  slab.is_sound() and treatments.size == slab.sides.size and {
    edges = @edges_for(slab, treatments)
    corners = moves.corners_of(edges)
    every corner in corners { gives_corner(wood, corner, corners) }
  }
}

spec fn gives_corner(wood: [Flat], corner: Corner, corners: [Corner]) -> Bool {
  opaque

  Corner { before, after } = corner
  before.is_sound() and after.is_sound() and {
    points = moved_corner(before.side, before.offset, after.side, after.offset)
    clears_corner(points, before.side, before.offset, after.side, after.offset)
      and overruns.keeps(wood, points, corner, corners)
  }
}

spec fn clears_corner(
  wood: [Flat],
  before: Segment,
  before_offset: F64,
  after: Segment,
  after_offset: F64,
) -> Bool {
  opaque

  (corner, incoming, outgoing) = (after.start, before.direction(), after.direction())
  (sin, cos) = (incoming.cross(outgoing), incoming.dot(outgoing))

  // Where the outline runs nearly straight on or turns in, each edge has its offset to its very
  // end.
  has_both_ends = (any point in wood { is_square_out(point - corner, incoming, before_offset) })
    and (any point in wood { is_square_out(point - corner, outgoing, after_offset) })

  // Around an outside corner, one point is past both moved edges, so nothing between them is cut
  // off.
  has_apex = any point in wood {
    is_out(point - corner, incoming, before_offset)
      and is_out(point - corner, outgoing, after_offset)
  }

  // A sharp tip loses nothing to trim, and the wood runs on past it by the larger offset.
  past = max(max(before_offset, after_offset), 0.0)
  has_square_tip = (any point in wood {
    is_out(point - corner, incoming, max(before_offset, 0.0))
      and is_on(point - corner, incoming, past)
  })
    and (any point in wood {
      is_out(point - corner, outgoing, max(after_offset, 0.0))
        and is_back(point - corner, outgoing, past)
    })

  if sin <= 0.0 {
    has_both_ends
  } else if cos > 0.866 {
    has_both_ends and has_apex
  } else if cos < -0.866 {
    has_square_tip
  } else {
    has_apex
  }
}

// These measure a step from an edge that runs in `direction`, and allow 0.001 mm for rounding. The
// outline runs counterclockwise, so out is to the right.
spec fn is_out(step: Flat, direction: Flat, distance: F64) -> Bool {
  opaque

  step.cross(direction) >= distance - 0.001
}

spec fn is_square_out(step: Flat, direction: Flat, distance: F64) -> Bool {
  opaque

  (step.cross(direction) - distance).abs() <= 0.001 and step.dot(direction).abs() <= 0.001
}

spec fn is_on(step: Flat, direction: Flat, distance: F64) -> Bool {
  opaque

  step.dot(direction) >= distance - 0.001
}

spec fn is_back(step: Flat, direction: Flat, distance: F64) -> Bool {
  opaque

  step.dot(direction) <= 0.001 - distance
}
