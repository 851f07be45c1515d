// Finds where a side butts against another slab's face. If each of two slabs seems to butt against
// the other, this decides which of them stops.
import ./bevels { Bevel, least_angle, most_angle }
import ./miters { Miter }
import ./outline { Flat, Segment, negligible }
import ./probe { Probe, Stretch }
import ./slab { Slab, Spatial, most_bend, touch }

// A place where one of a slab's sides seems to butt against another slab. At a sharp corner, a side
// that runs past the other slab seems to as well, since that slab's square edge is drawn poking
// into this one.
pub type Butt {
  slab: read Slab,
  index: Size,
  side: Segment,
  bevel: Bevel,
  across_seam: List<Size>,  // The fixed slabs that carry on from here, flat or around a miter.
}

// Returns all that a slab seems to have. `mitered` has an entry for each of its sides.
pub fn of(at: Size, slabs: [Slab], neighbors: [Size], mitered: [List<Miter>]) -> List<Butt> {
  slab = slabs[at]
  var found = List<Butt>()
  for index, side in slab.sides {
    for bevel in neighbors.flat_map(other => butting(slab, side, slabs, neighbors, other)) {
      across_seam = slabs_across_seam(slab, side, bevel, slabs, neighbors, mitered[index])
      found.push(Butt { slab, index, side, bevel, across_seam })
    }
  }

  found
}

// Returns the bevels where one side of a slab really stops, given that side's miters. `butted` has
// an entry for each slab.
pub fn settled(at: Size, index: Size, mitered: [Miter], butted: [List<Butt>]) -> List<Bevel> {
  var found = List<Bevel>()
  for own in butted[at] {
    if own.index != index { continue }

    // The other slab may stop at either piece of a wall that has a seam here.
    other = own.bevel.other
    rivals = butted[other].filter(
      rival => rival.bevel.other == at or own.across_seam.has(rival.bevel.other)
    )
    var kept = own.stops_despite(rivals)
    for miter in mitered {
      if miter.bevel.other == other { kept = probe.common(kept, miter.passed) }
    }

    found.append(kept.map(stretch => Bevel { ..own.bevel, stretch }))
  }

  found
}

// Where the side butts against one of another slab's faces. A model draws such an edge square, so
// that it touches that face along one line, and leaves a wedge of air or pokes into the wood.
fn butting(
  slab: Slab,
  side: Segment,
  slabs: [Slab],
  neighbors: [Size],
  other: Size,
) -> List<Bevel> {
  target = slabs[other]
  approach = approach_to(target, slab, side) else return []
  met = probe.union(quarters.flat_map(fraction => approach.opposite(fraction, target)))
  met.filter_map(stretch => {
    gaps = (approach.gap(stretch.from, 0.0), approach.gap(stretch.to, 0.0))
    if (gaps.0 - gaps.1).abs() > 2.0 * touch { return none }  // They can't touch at both ends.

    front = max(gaps.0, gaps.1)
    back = front + approach.flare
    if min(front, back) > touch or max(front, back) < -touch { return none }

    // If the wall is in pieces, it's enough that one of them touches.
    is_touched = neighbors.any(third => {
      slabs[third].is_parallel_to(target) and approach.touches(slabs[third], front)
    })

    if is_touched { Bevel { other, joint: :butt, stretch, front, back } } else { none }
  })
}

// A face may stop short of the middle of an edge, or have a seam there, so it's looked for at each
// of these fractions of the edge's thickness.
const quarters: [F64; 3] = [0.25, 0.5, 0.75]

// How far a plane is beyond one of a slab's sides.
data Approach {
  slab: read Slab,
  side: Segment,
  start: F64,  // The gap at the start of the side, on the good face.
  skew: F64,   // How much wider it gets with each millimeter along the side.
  flare: F64,  // How much wider it is at the back face.
}

// Returns none unless the side runs along the plane of the wall's face, at a slant.
fn approach_to(wall: Slab, slab: Slab, side: Segment) -> Approach? {
  outward = wall.local(slab.direction_in_space(side.outward())).z
  if outward.abs() < most_angle.to_radians().cos() { return none }

  face_depth = if outward > 0.0 { 0.0 } else { wall.thickness() }
  gaps = [(side.start, 0.0), (side.end, 0.0), (side.start, slab.thickness())].map(
    ((point, depth)) => {
      (face_depth - wall.local(slab.point_in_space(point, depth) - wall.origin).z) / outward
    }
  )

  // A narrow wall's plane may be well clear of a long side's far end.
  skew = (gaps[1] - gaps[0]) / side.length()
  if (gaps[1] - gaps[0]).abs() > touch and skew.abs() > most_bend { return none }

  // Most joints are square, so this saves looking for their faces.
  flare = gaps[2] - gaps[0]
  if flare.abs() < slab.thickness() * (least_angle / 2.0).to_radians() { return none }

  Approach { slab, side, start: gaps[0], skew, flare }
}

fn Approach.gap(self, distance: F64, fraction: F64) -> F64 {
  @start + @skew * distance + @flare * fraction
}

// Where the wall has a face in the plane, at this fraction of the way through the edge.
fn Approach.opposite(self, fraction: F64, wall: Slab) -> List<Stretch> {
  just_inside = @gap(0.0, fraction) + min(touch, wall.thickness() / 2.0)
  line = probe.beside(@slab, @side, just_inside, @slab.thickness() * fraction)
  direction = line.direction + @slab.direction_in_space(@side.outward()) * @skew
  Probe { ..line, direction }.inside(wall).filter(stretch => stretch.length() > touch)
}

// Whether the wall touches the edge as it's drawn, and doesn't only point at it from a distance.
// `front` is the gap on the good face.
fn Approach.touches(self, wall: Slab, front: F64) -> Bool {
  nearest = [0.0, touch].map(gap => ((gap - front) / @flare).clamp(0.0, 1.0))
  (nearest + quarters.filter(fraction => front + @flare * fraction <= touch)).any(fraction => {
    met = @opposite(fraction, wall)
    if front + @flare * fraction >= -touch { return not met.is_empty() }

    // Far enough behind the edge, a face is clear of a narrow slab altogether.
    not probe.common(met, @opposite(fraction, @slab)).is_empty()
  })
}

// It's empty unless fixed slabs carry on from most of the bevel's stretch.
fn slabs_across_seam(
  slab: Slab,
  side: Segment,
  bevel: Bevel,
  slabs: [Slab],
  neighbors: [Size],
  mitered: [Miter],
) -> List<Size> {
  line = probe.beside(slab, side, touch + negligible, slab.thickness() / 2.0)
  in_plane = neighbors
    .filter(third => slabs[third].is_parallel_to(slab))
    .flat_map(third => line.inside(slabs[third]).map(wood => (third, wood)))
  around_miters = mitered
    .filter(miter => miter.bevel.other != bevel.other)
    .map(miter => (miter.bevel.other, miter.bevel.stretch))
  beyond = (in_plane + around_miters).filter(((third, wood)) => {
    not slabs[third].panel.opens and wood.overlap(bevel.stretch) is not none
  })

  if bevel.stretch.is_mostly_in(beyond.map(each => each.1)) {
    beyond.map(each => each.0)
  } else {
    []
  }
}

// `overrun` is how many millimeters a panel runs on beyond the other's far face. It's negative if
// the panel falls short of that.
pub data Contender { id: Str, overrun: F64 }

// Overruns that are closer than this may differ only by rounding in the model.
const least_lead = 0.1

// A tie goes by id, since that's the same however the model is ordered or turned.
pub fn Contender.runs_past(self, other: Contender) -> Bool {
  if @overrun > other.overrun + least_lead { return true }
  if other.overrun > @overrun + least_lead { return false }
  @id > other.id
}

pub proof fn exactly_one_runs_past(first: Contender, second: Contender) {
  require first.id != second.id

  claim first.runs_past(second) != second.runs_past(first)
}

// The parts of this butt that still stop at the other slab, given that slab's butts against this.
fn Butt.stops_despite(self, rivals: [Butt]) -> List<Stretch> {
  var kept: List<Stretch> = [@bevel.stretch], is_contested = false
  for rival in rivals {
    shared = @shared_with(rival) else continue
    theirs = rival.shared_with(self) else continue
    is_contested = true
    if not @runs_past(shared, rival, theirs) { continue }

    to_either_side = [
      Stretch { from: @bevel.stretch.from, to: shared.from },
      Stretch { from: shared.to, to: @bevel.stretch.to },
    ]
    kept = probe.common(kept, probe.common(to_either_side, @overtaken_by(rival, theirs)))
  }

  if not is_contested and rivals.any(rival => @is_over_shoulder_of(rival)) { [] } else { kept }
}

// `own` is on this side, and `theirs` is on the rival's. Both slabs ask this about a stretch that
// they share, so each has to get the same two overruns.
fn Butt.runs_past(self, own: Stretch, rival: Butt, theirs: Stretch) -> Bool {
  contender = @contender(own, rival.slab)

  // A hull edge's bevel isn't reported, so in any doubt this one has to be.
  if contender.overrun < -touch and rival.slab.is_on_hull(rival.index) { return false }
  contender.runs_past(rival.contender(theirs, @slab))
}

// Whether this side only covers a part of the rival's slab that slopes or curves away from its
// edge.
fn Butt.is_over_shoulder_of(self, rival: Butt) -> Bool {
  half_of_end = rival.slab.thickness() / 2.0 / @joint_with(rival.slab).length()
  @contender(@bevel.stretch, rival.slab).overrun >= -half_of_end
    and @runs_past(@bevel.stretch, rival, rival.bevel.stretch)
    and @overtaken_by(rival, rival.bevel.stretch).is_empty()
}

// Where the rival's slab reaches farther than it does along `level`, as it does if it steps up.
// Wood that reaches no farther, such as a sloping side's, is no reason for a bevel.
fn Butt.overtaken_by(self, rival: Butt, level: Stretch) -> List<Stretch> {
  beyond = rival.slab.point_in_space(
    rival.middle_of(level) + rival.side.outward() * touch,
    rival.slab.thickness() / 2.0,
  )

  direction = @slab.direction_in_space(@side.direction())
  start = beyond - direction * @level_with(beyond, rival.slab)
  wood = Probe { start, direction, length: @side.length() }.inside(rival.slab)
  probe.common(wood, [@bevel.stretch])
}

// The part of this butt that's level with the rival, along the joint.
fn Butt.shared_with(self, rival: Butt) -> Stretch? {
  theirs = rival.bevel.stretch
  a = @level_with(rival.slab.point_in_space(rival.side.at(theirs.from), 0.0), rival.slab)
  b = @level_with(rival.slab.point_in_space(rival.side.at(theirs.to), 0.0), rival.slab)
  shared = try @bevel.stretch.overlap(Stretch { from: min(a, b), to: max(a, b) })
  if shared.length() > touch { shared } else { none }
}

fn Butt.contender(self, shared: Stretch, other: Slab) -> Contender {
  if not @across_seam.is_empty() {
    return Contender { id: @slab.panel.id, overrun: F64.infinity() }
  }

  is_from_front = other.local(@slab.direction_in_space(@side.outward())).z > 0.0
  beyond = [0.0, @slab.thickness()].map(depth => {
    reached = other.local(@slab.point_in_space(@middle_of(shared), depth) - other.origin).z
    if is_from_front { reached - other.thickness() } else { -reached }
  })

  Contender { id: @slab.panel.id, overrun: max(beyond[0], beyond[1]) / @joint_with(other).length() }
}

fn Butt.middle_of(self, stretch: Stretch) -> Flat { @side.at((stretch.from + stretch.to) / 2.0) }

// The distance along this side at which it's as far along the joint as this point is. A short side,
// such as a piece of a curve, may be well out of line with the joint.
fn Butt.level_with(self, point: Spatial, other: Slab) -> F64 {
  joint = @joint_with(other)
  (point - @slab.point_in_space(@side.start, 0.0)).dot(joint)
    / @slab.direction_in_space(@side.direction()).dot(joint)
}

// This points along the joint, and its length is the sine of the angle between the slabs.
fn Butt.joint_with(self, other: Slab) -> Spatial { @slab.facing.cross(other.facing) }
