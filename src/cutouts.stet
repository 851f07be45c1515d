// Checks that each of a slab's cutouts has wood all around it.
import ./allowances { Allowances }
import ./edges { Treatment }
import ./outline { Bounds, negligible }
import ./probe
import ./slab { Ring, Slab }

// Refuses a cutout that isn't inside the outline, or that isn't clear of an earlier one.
pub fn check_places(slab: Slab) {
  boxes = boxes_of(slab)
  for at, ring in slab.cutouts {
    if are_touching(slab, ring, slab.outline) or not is_around(slab, slab.outline, ring) {
      slab.panel.refuse_cutout(at, :not_inside)
    }

    for earlier, other in slab.cutouts[..at] {
      if not boxes[at].is_within(negligible, boxes[earlier]) { continue }
      if are_touching(slab, ring, other)
          or is_around(slab, ring, other)
          or is_around(slab, other, ring) {
        slab.panel.refuse_cutout(at, :overlaps)
      }
    }
  }
}

// It has a hair to spare, so that exactly 1 mm is enough however the model is turned.
const least_wood = 1.0 - negligible

// Refuses a cutout that leaves too little wood beside the outline or an earlier cutout, once the
// trim has come off.
pub fn check_wood(slab: Slab, treatments: [Treatment], allowed: Allowances) {
  boxes = boxes_of(slab)
  safe_gap = least_wood + 2.0 * allowed.trim
  for at, ring in slab.cutouts {
    var nearby: List<Ring> = [slab.outline]
    for earlier, other in slab.cutouts[..at] {
      if boxes[at].is_within(safe_gap, boxes[earlier]) { nearby.push(other) }
    }

    for other in nearby {
      thin = find_sides_within(safe_gap, slab, ring, other, (own, theirs, distance) => {
        trims = [own, theirs].map(index => max(-allowed.offset(treatments[index]), 0.0))
        distance - trims[0] - trims[1] < least_wood
      })

      if thin is some((own, theirs)) {
        slab.panel.refuse_cutout(at, :thin_wood(slab.edge_number(own), slab.edge_number(theirs)))
      }
    }
  }
}

fn boxes_of(slab: Slab) -> List<Bounds> {
  slab.cutouts.map(ring => outline.bounds_of(slab.sides_of(ring)))
}

fn are_touching(slab: Slab, ring: Ring, other: Ring) -> Bool {
  find_sides_within(negligible, slab, ring, other, (_, _, _) => true) is not none
}

// The two mustn't touch, so that one corner can answer for all.
fn is_around(slab: Slab, outer: Ring, inner: Ring) -> Bool {
  probe.encloses(slab.sides_of(outer), slab.sides[inner.from].start)
}

// A side of each ring, as positions in the slab's `sides`, that are within `gap` and are wanted.
fn find_sides_within(
  gap: F64,
  slab: Slab,
  ring: Ring,
  other: Ring,
  is_wanted: fn(Size, Size, F64) -> Bool,  // It's given the two, and the distance between them.
) -> (Size, Size)? {
  box = outline.bounds_of(slab.sides_of(ring))
  for theirs in other.from..other.to {
    near = slab.sides[theirs].bounds()
    if not box.is_within(gap, near) { continue }
    for own in ring.from..ring.to {
      if not near.is_within(gap, slab.sides[own].bounds()) { continue }
      distance = slab.sides[own].distance_to(slab.sides[theirs])
      if distance <= gap and is_wanted(own, theirs, distance) { return (own, theirs) }
    }
  }

  none
}
