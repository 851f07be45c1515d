// Works out the wood that a part needs, by moving each of its edges in or out.
import ./edges { Treatment }
import ./outline { Flat, Segment }
import ./slab { Slab }

pub data Allowances { trim: F64, hull: F64 }

// The cosine of 30 degrees. Edges that are closer than that to parallel would meet far away once
// they were moved.
const nearly_parallel = 0.866

// The model gives the finished size, so trim takes the place of some of the panel.
fn Allowances.offset(self, treatment: Treatment) -> F64 {
  // A beveled edge has to be shaped by hand, so it keeps all its wood even if part of it shows.
  if treatment.bevels.max_by(bevel => bevel.overhang()) is some(widest) { return widest.overhang() }

  match treatment.finish {
    :shown => -@trim
    :hidden => 0.0
    :hull => @hull
  }
}

// Returns the corners of the wood that the blank has to hold.
pub fn Allowances.wood_for(self, slab: Slab, treatments: [Treatment]) -> List<Flat> {
  offsets = treatments.map(treatment => @offset(treatment))
  corners = List.filled_by(slab.sides.size, at => {
    before = (at + slab.sides.size - 1) % slab.sides.size
    moved_corner(slab.sides[before], offsets[before], slab.sides[at], offsets[at])
  })

  if offsets.any(offset => offset < 0.0) and is_used_up(slab, corners) {
    slab.panel.refuse(:all_trim)
  }

  corners.join([])
}

// Where the corner between two sides goes when each moves outward by its offset. One corner may
// become several points.
fn moved_corner(
  before: Segment,
  before_offset: F64,
  after: Segment,
  after_offset: F64,
) -> List<Flat> {
  corner = after.start
  sin = before.direction().cross(after.direction())
  cos = before.direction().dot(after.direction())
  step: List<Flat> = [
    corner + before.outward() * before_offset,
    corner + after.outward() * after_offset,
  ]
  if sin <= 0.0 { return step }  // An inside corner never reaches the outside of the blank.

  if cos > nearly_parallel {
    bisector = (before.outward() + after.outward()) / (1.0 + cos)
    return [step[0], corner + bisector * max(before_offset, after_offset), step[1]]
  }

  if cos < -nearly_parallel {
    // A sharp tip keeps all its wood, and any extra is squared off beyond it.
    extra = max(max(before_offset, after_offset), 0.0)
    return [
      corner + before.outward() * max(before_offset, 0.0) + before.direction() * extra,
      corner + after.outward() * max(after_offset, 0.0) - after.direction() * extra,
    ]
  }

  // The two sides run on until they meet.
  [corner + (before.direction() * after_offset - after.direction() * before_offset) / sin]
}

// Sides that have moved past each other turn the outline inside out, or turn every side around.
fn is_used_up(slab: Slab, corners: [List<Flat>]) -> Bool {
  var is_any_side_left = false
  for at, side in slab.sides {
    start = corners[at][corners[at].size - 1]
    end = corners[(at + 1) % corners.size][0]
    if (end - start).dot(side.direction()) > 0.0 { is_any_side_left = true }
  }

  average_width = outline.area(corners.join([])) / slab.size().max_abs_component()
  not is_any_side_left or average_width < 0.1
}
