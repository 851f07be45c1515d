// Works out the wood that a part needs, from how far each of its edges has to move in or out.
import ./edges { Treatment }
import ./model { Allowance }
import ./moves { Move }
import ./outline { Flat }
import ./slab { Slab }

pub data Allowances { trim: Allowance, hull: Allowance }

// The model gives the finished size, so trim takes the place of some of the panel.
pub fn Allowances.offset(self, treatment: Treatment) -> F64 {
  claim result.abs() <= 2e4 and @is_owed(treatment, result)

  // A beveled edge has to be shaped by hand, so it keeps all its wood even if part of it shows.
  if treatment.bevels.max_by(bevel => bevel.overhang()) is some(widest) { return widest.overhang() }

  match treatment.finish {
    :shown => -@trim
    :hidden => 0.0
    :hull => @hull
  }
}

// Returns the corners of the wood that the blank has to hold.
pub fn Allowances.wood_for(self, slab: Slab, treatments: [Treatment]) -> List<Flat> {
  proved require slab.is_sound(), treatments.size == slab.sides.size
  claim if succeeds { @is_enough(result, slab, treatments) }

  moved = moves.apply(@edges_for(slab, treatments))
  if moved.is_used_up(slab.size()) { slab.panel.refuse(:all_trim) }
  moved.points
}

// For each side of the outline, the straight edge with one finish that it's in.
fn Allowances.edges_for(self, slab: Slab, treatments: [Treatment]) -> List<Move> {
  proved require slab.is_sound(), treatments.size == slab.sides.size
  claim result.size == slab.outline.to
  claim every at, edge in result {
    edge.is_sound()
      and edge.stands_for(Move { side: slab.sides[at], offset: @offset(treatments[at]) })
  }

  count = slab.outline.to
  var changes_of_finish = Set<Size>()
  for at in 0..count {
    if treatments[at].finish != treatments[(at + count - 1) % count].finish {
      changes_of_finish.add(at)
    }
  }

  pieces =
    List.filled_by(count, at => Move { side: slab.sides[at], offset: @offset(treatments[at]) })
  moves.joined(pieces, changes_of_finish)
}

// The rest of this file says what wood a part has to be given.

// How far an edge has to move out. A beveled one reaches the longest face of any of its bevels.
spec fn Allowances.is_owed(self, treatment: Treatment, offset: F64) -> Bool {
  if treatment.bevels.size > 0 {
    return offset >= 0.0
      and (every bevel in treatment.bevels { offset >= bevel.front and offset >= bevel.back })
      and (offset == 0.0
        or any bevel in treatment.bevels { offset == bevel.front or offset == bevel.back })
  }

  match treatment.finish {
    :shown => offset == -@trim
    :hidden => offset == 0.0
    :hull => offset == @hull
  }
}

// The wood has what the outline's edges need, once each has moved as far as it's owed.
pub spec fn Allowances.is_enough(self, wood: [Flat], slab: Slab, treatments: [Treatment]) -> Bool {
  opaque

  slab.is_sound()
    and treatments.size == slab.sides.size
    and moves.reaches_every_corner(wood, @edges_for(slab, treatments))
}
