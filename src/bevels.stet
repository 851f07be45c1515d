// Finds the edges that can't be cut square, because they meet another panel at a slant.
import ./butts { Butt }
import ./miters { Miter }
import ./outline { Segment }
import ./probe { Probe, Stretch }
import ./slab { Slab, most_bend, touch }

pub type Joint = butt | miter

// The thickest panel at the steepest angle reaches about 11.5 meters.
pub type Reach = F64 where -2e4 <= it <= 2e4

// `front` and `back` are how far the good face and the back face have to reach beyond the modeled
// edge. They're negative where a face has to stop short of it.
pub data Bevel {
  other: Size,  // The slab that it's cut against.
  joint: Joint,
  stretch: Stretch,
  front: Reach,
  back: Reach,
}

// In degrees from square. Less than the least is rounding in the model, and beyond the most, one
// panel lies on the other.
pub const least_angle = 0.5
pub const most_angle = 85.0

// In degrees from square. It's positive if the back face is the longer one.
pub fn Bevel.angle(self, slab: Slab) -> F64 {
  (@back - @front).atan2(slab.thickness()).to_degrees()
}

pub fn Bevel.overhang(self) -> F64 { max(max(@front, @back), 0.0) }

// No bevel that another slab gives this one reaches farther beyond its edge than this. The longest
// would be a miter around the sharper of the two corners that their planes make.
pub fn farthest_reach(slab: Slab, other: Slab) -> F64 {
  if slab.is_parallel_to(other) { return 0.0 }
  half_turn = (-slab.facing.dot(other.facing).abs()).acos() / 2.0
  touch + slab.thickness() * min(half_turn, most_angle.to_radians()).tan()
}

// A place where one of a slab's sides seems to butt against another slab. At a sharp corner, a side
// that runs past the other slab seems to as well, since that slab's square edge is drawn poking
// into this one.
pub type Candidate { index: Size, bevel: Bevel, butt: Butt }

// `miters` has an entry for each of the slab's sides.
pub fn candidates_of(
  at: Size,
  slabs: [Slab],
  neighbors: [List<Size>],
  miters: [List<Miter>],
) -> List<Candidate> {
  slab = slabs[at]
  var found = List<Candidate>()
  for index, side in slab.sides {
    for bevel in neighbors[at].flat_map(other => butting(slab, side, slabs, neighbors[at], other)) {
      folds = miters[index]
        .filter(miter => miter.bevel.other != bevel.other)
        .map(miter => { (miter.bevel.other, miter.bevel.stretch) })

      butt = butts.of(slab, index, bevel.stretch, slabs, neighbors[at], folds)
      found.push(Candidate { index, bevel, butt })
    }
  }

  found
}

// Returns the bevels on one side of a slab, in order along it, given that side's miters. The other
// lists have an entry for each slab.
pub fn find(
  at: Size,
  index: Size,
  miters: [Miter],
  slabs: [Slab],
  candidates: [List<Candidate>],
) -> List<Bevel> {
  var found = miters.map(miter => miter.bevel)
  for own in candidates[at] {
    if own.index != index { continue }

    // The other slab may stop at either piece of a wall that has a seam here.
    other = own.bevel.other
    rivals = candidates[other]
      .filter(rival => rival.bevel.other == at or own.butt.across_seam.has(rival.bevel.other))
      .map(rival => rival.butt)
    var kept = own.butt.stops_despite(rivals)
    for miter in miters {
      if miter.bevel.other == other { kept = probe.common(kept, miter.passed) }
    }

    found.append(kept.map(stretch => Bevel { ..own.bevel, stretch }))
  }

  found.retain(
    bevel => bevel.angle(slabs[at]).abs() >= least_angle and bevel.stretch.length() > touch
  )
  found.sort_by(bevel => bevel.stretch.from)
  found
}

// Where the side butts against one of another slab's faces. A model draws such an edge square, so
// that it touches that face along one line, and leaves a wedge of air or pokes into the wood.
fn butting(
  slab: Slab,
  side: Segment,
  slabs: [Slab],
  neighbors: [Size],
  other: Size,
) -> List<Bevel> {
  target = slabs[other]
  approach = approach_to(target, slab, side) else return []
  met = probe.union(quarters.flat_map(fraction => approach.opposite(fraction, target)))
  met.filter_map(stretch => {
    gaps = (approach.gap(stretch.from, 0.0), approach.gap(stretch.to, 0.0))
    if (gaps.0 - gaps.1).abs() > 2.0 * touch { return none }  // They can't touch at both ends.

    front = max(gaps.0, gaps.1)
    back = front + approach.flare
    if min(front, back) > touch or max(front, back) < -touch { return none }

    // If the wall is in pieces, it's enough that one of them touches.
    is_touched = neighbors.any(third => {
      slabs[third].is_parallel_to(target) and approach.touches(slabs[third], front)
    })

    if is_touched { Bevel { other, joint: :butt, stretch, front, back } } else { none }
  })
}

// A face may stop short of the middle of an edge, or have a seam there, so it's looked for at each
// of these fractions of the edge's thickness.
const quarters: [F64; 3] = [0.25, 0.5, 0.75]

// How far a plane is beyond one of a slab's sides.
data Approach {
  slab: read Slab,
  side: Segment,
  start: F64,  // The gap at the start of the side, on the good face.
  skew: F64,   // How much wider it gets with each millimeter along the side.
  flare: F64,  // How much wider it is at the back face.
}

// Returns none unless the side runs along the plane of the wall's face, at a slant.
fn approach_to(wall: Slab, slab: Slab, side: Segment) -> Approach? {
  outward = wall.local(slab.direction_in_space(side.outward())).z
  if outward.abs() < most_angle.to_radians().cos() { return none }

  face_depth = if outward > 0.0 { 0.0 } else { wall.thickness() }
  gaps = [(side.start, 0.0), (side.end, 0.0), (side.start, slab.thickness())].map(
    ((point, depth)) => {
      (face_depth - wall.local(slab.point_in_space(point, depth) - wall.origin).z) / outward
    }
  )

  // A narrow wall's plane may be well clear of a long side's far end.
  skew = (gaps[1] - gaps[0]) / side.length()
  if (gaps[1] - gaps[0]).abs() > touch and skew.abs() > most_bend { return none }

  // Most joints are square, so this saves looking for their faces.
  flare = gaps[2] - gaps[0]
  if flare.abs() < slab.thickness() * (least_angle / 2.0).to_radians() { return none }

  Approach { slab, side, start: gaps[0], skew, flare }
}

fn Approach.gap(self, distance: F64, fraction: F64) -> F64 {
  @start + @skew * distance + @flare * fraction
}

// Where the wall has a face in the plane, at this fraction of the way through the edge.
fn Approach.opposite(self, fraction: F64, wall: Slab) -> List<Stretch> {
  just_inside = @gap(0.0, fraction) + min(touch, wall.thickness() / 2.0)
  line = probe.beside(@slab, @side, just_inside, @slab.thickness() * fraction)
  direction = line.direction + @slab.direction_in_space(@side.outward()) * @skew
  Probe { ..line, direction }.inside(wall).filter(stretch => stretch.length() > touch)
}

// Whether the wall touches the edge as it's drawn, and doesn't only point at it from a distance.
// `front` is the gap on the good face.
fn Approach.touches(self, wall: Slab, front: F64) -> Bool {
  nearest = [0.0, touch].map(gap => ((gap - front) / @flare).clamp(0.0, 1.0))
  (nearest + quarters.filter(fraction => front + @flare * fraction <= touch)).any(fraction => {
    met = @opposite(fraction, wall)
    if front + @flare * fraction >= -touch { return not met.is_empty() }

    // Far enough behind the edge, a face is clear of a narrow slab altogether.
    not probe.common(met, @opposite(fraction, @slab)).is_empty()
  })
}
