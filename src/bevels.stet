// Finds the edges that can't be cut square, because they meet another panel at a slant.
import ./butts
import ./miters
import ./probe { Stretch }
import ./slab { Slab, touch }

pub type Joint = butt | miter

// The thickest panel at the steepest angle reaches about 11.5 meters.
pub type Reach = F64 where -2e4 <= it <= 2e4

// `front` and `back` are how far the good face and the back face have to reach beyond the modeled
// edge. They're negative where a face has to stop short of it.
pub data Bevel {
  other: Size,  // The slab that it's cut against.
  joint: Joint,
  stretch: Stretch,
  front: Reach,
  back: Reach,
}

// In degrees from square. Less than the least is rounding in the model, and beyond the most, one
// panel lies on the other.
pub const least_angle = 0.5
pub const most_angle = 85.0

// In degrees. An edge that's farther than this from parallel to a face doesn't run along it, but
// passes through it. They make no joint there, so there's nothing to miter or to warn of.
pub const most_skew = 5.0

// In degrees from square. It's positive if the back face is the longer one.
pub fn Bevel.angle(self, slab: Slab) -> F64 {
  (@back - @front).atan2(slab.thickness()).to_degrees()
}

pub fn Bevel.overhang(self) -> F64 { max(max(@front, @back), 0.0) }

// No bevel that another slab gives this one reaches farther beyond its edge than this. The longest
// would be a miter around the sharper of the two corners that their planes make.
pub fn farthest_reach(slab: Slab, other: Slab) -> F64 {
  if slab.is_parallel_to(other) { return 0.0 }
  half_turn = (-slab.facing.dot(other.facing).abs()).acos() / 2.0
  touch + slab.thickness() * min(half_turn, most_angle.to_radians()).tan()
}

// Returns the bevels on each side of each slab, in order along that side.
pub fn find(slabs: [Slab], neighbors: [List<Size>]) -> List<List<List<Bevel>>> {
  mitered = List.filled_by(slabs.size, at => miters.of(at, slabs, neighbors))
  butted = List.filled_by(slabs.size, at => butts.of(at, slabs, neighbors[at], mitered[at]))
  List.filled_by(slabs.size, at => List.filled_by(slabs[at].sides.size, index => {
    // An edge that meets the hull takes its shape and its angle from the boat.
    if slabs[at].is_on_hull(index) { return List<Bevel>() }

    own = mitered[at][index]
    worth_cutting(own.map(miter => miter.bevel) + butts.settled(at, index, own, butted), slabs[at])
  }))
}

fn worth_cutting(take found: List<Bevel>, slab: Slab) -> List<Bevel> {
  found.retain(bevel => bevel.angle(slab).abs() >= least_angle and bevel.stretch.length() > touch)
  found.sort_by(bevel => bevel.stretch.from)
  found
}
