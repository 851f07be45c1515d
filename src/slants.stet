// Finds the slanted joints that got no bevel. The model can't settle what was meant there, so they
// only get a warning.
import ./bevels { Joint, least_angle, most_angle, most_skew }
import ./contact
import ./edges { Treatment }
import ./outline { Segment, negligible }
import ./probe { Stretch }
import ./proximity
import ./slab { Slab, Spatial, touch }

// A side meets the other slab with their faces this many degrees from square.
pub data Slant { index: Size, other: Size, degrees: F64 }

// How much longer one face would be than the other, if the edge were beveled.
pub fn Slant.slope(self, slab: Slab) -> F64 { slab.thickness() * @degrees.to_radians().tan() }

// A side meets a slab that it runs along to within `skew_limit` degrees, and comes within
// `most_gap` millimeters of, for more than `least_length`. Each has a hair to spare, so that a
// joint that's drawn right at a limit stays on the same side of it when the model is turned.
const skew_limit = most_skew + negligible
const most_gap = 1.5 + negligible
const least_length = 10.0 + 10.0 * negligible

// The lists have an entry for each slab, and `treatments` then has one for each of its sides.
data Joinery { slabs: [Slab], treatments: [List<Treatment>] }

// Returns each slab's slants, in the model's order of its edges and then of the other slabs.
pub fn find(slabs: [Slab], treatments: [List<Treatment>]) -> List<List<Slant>> {
  joinery = Joinery { slabs, treatments }
  nearby = proximity.slabs_within(most_gap, slabs)
  List.filled_by(slabs.size, at => {
    slanted = nearby[at]
      .map(other => (other, angle_to(slabs[other], slabs[at].facing)))
      .filter(((_, degrees)) => is_slanted(degrees))
    var found = List<Slant>()
    for index in slabs[at].sides_in_model_order() {
      for (other, degrees) in slanted {
        if joinery.lacks_bevel(at, index, other) { found.push(Slant { index, other, degrees }) }
      }
    }

    found
  })
}

// In degrees, between a slab's face and a direction. For another slab's `facing`, that's how far
// the two are from square.
fn angle_to(slab: Slab, direction: Spatial) -> F64 {
  direction.dot(slab.facing).abs().atan2(direction.cross(slab.facing).length()).to_degrees()
}

fn is_slanted(degrees: F64) -> Bool {
  least_angle - negligible <= degrees <= most_angle + negligible
}

// Where a side runs along the other slab's face, inside that slab or close to it.
fn stretches_near(slab: Slab, side: Segment, other: Slab) -> List<Stretch> {
  if angle_to(other, slab.direction_in_space(side.direction())) > skew_limit { return [] }
  contact.within(most_gap, slab, side, other)
}

// Whether a side meets the other slab for long enough, where neither has a bevel at that joint.
fn Joinery.lacks_bevel(self, at: Size, index: Size, other: Size) -> Bool {
  side = @slabs[at].sides[index]
  own = @treatments[at][index].bevels.map(bevel => bevel.stretch)

  // This saves measuring a beveled edge, or each short piece of a curve.
  if not is_long(probe.without([Stretch { from: 0.0, to: side.length() }], own)) { return false }

  met = stretches_near(@slabs[at], side, @slabs[other])
  if not is_long(met) { return false }
  cut = own + @cut_elsewhere(at, side, other)

  // A joint is met for a little way beyond each end of its bevel. Enough of those fringes would add
  // up to a warning for a joint that's beveled throughout.
  fringe = most_gap + touch
  with_fringes = cut.map(each => Stretch { from: each.from - fringe, to: each.to + fringe })
  is_long(probe.without(met, cut)) and not probe.without(met, with_fringes).is_empty()
}

fn is_long(stretches: [Stretch]) -> Bool { stretches.sum(each => each.length()) > least_length }

// The stretches of a side where another side of either slab has a bevel at their joint.
fn Joinery.cut_elsewhere(self, at: Size, side: Segment, other: Size) -> List<Stretch> {
  slab = @slabs[at]
  joint = slab.facing.cross(@slabs[other].facing)
  edge = probe.beside(slab, side, 0.0, 0.0)
  var found = List<Stretch>()
  for owner in [at, other] {
    for index, beveled in @slabs[owner].sides {
      for bevel in @treatments[owner][index].bevels {
        line = probe.beside(@slabs[owner], beveled, 0.0, 0.0)
        level = edge.level_with(line, bevel.stretch, joint) else continue
        if owner == at {
          // A narrow strip's two edges are at one joint, but a slot's two sides each need cutting.
          is_behind = (beveled.start - side.start).dot(side.outward()) < 0.0
          if bevel.other == other and is_behind { found.push(level) }
        } else if bevel.other == at {
          found.push(level)
        } else {
          found.append(
            probe.common([level], shared_with(@slabs[bevel.other], bevel.joint, slab, side))
          )
        }
      }
    }
  }

  found
}

// Where a side ends at a third slab in such a way that a bevel against that slab is part of the
// side's own joint. One that's only close by says nothing about how the side should be cut.
fn shared_with(third: Slab, joint: Joint, slab: Slab, side: Segment) -> List<Stretch> {
  middle = probe.beside(slab, side, 0.0, slab.thickness() / 2.0)
  degrees = angle_to(third, slab.facing)

  // A kink in a wall that the bevel stops at. A miter would be a kink in the wall that this side
  // stops at, which leaves this side still to be cut.
  if is_slanted(degrees) {
    return if joint == :butt { stretches_near(slab, side, third) } else { [] }
  }

  // The side stands square against the third slab, as it's meant to.
  if degrees < least_angle { return middle.inside(third, margin: most_gap) }

  // The two are pieces of one wall, and not layers that lie on each other.
  margin = max(slab.thickness() - third.thickness(), 0.0) / 2.0
  if middle.between_faces(third, margin) is some(seam) { [seam] } else { [] }
}
