// Finds the edges that can't be cut square, because they meet another panel at a slant.
import ./butts { Butt }
import ./outline { Segment }
import ./probe { Probe, Stretch }
import ./slab { Slab, Spatial, most_bend, touch }

pub type Joint = butt | miter

// The thickest panel at the steepest angle reaches about 11.5 meters.
pub type Reach = F64 where -2e4 <= it <= 2e4

// `front` and `back` are how far the good face and the back face have to reach beyond the modeled
// edge. They're negative where a face has to stop short of it.
pub data Bevel {
  other: Size,  // The slab that it's cut against.
  joint: Joint,
  stretch: Stretch,
  front: Reach,
  back: Reach,
}

// In degrees from square. Less than the least is rounding in the model, and beyond the most, one
// panel lies on the other.
pub const least_angle = 0.5
pub const most_angle = 85.0

// In degrees from square. It's positive if the back face is the longer one.
pub fn Bevel.angle(self, slab: Slab) -> F64 {
  (@back - @front).atan2(slab.thickness()).to_degrees()
}

pub fn Bevel.overhang(self) -> F64 { max(max(@front, @back), 0.0) }

// No bevel that another slab gives this one reaches farther beyond its edge than this. The longest
// would be a miter around the sharper of the two corners that their planes make.
pub fn farthest_reach(slab: Slab, other: Slab) -> F64 {
  if slab.is_parallel_to(other) { return 0.0 }
  half_turn = (-slab.facing.dot(other.facing).abs()).acos() / 2.0
  touch + slab.thickness() * min(half_turn, most_angle.to_radians()).tan()
}

// A place where one of a slab's sides seems to butt against another slab. At a sharp corner, a side
// that runs past the other slab seems to as well, since that slab's square edge is drawn poking
// into this one.
pub type Candidate { index: Size, bevel: Bevel, butt: Butt }

// `miters` has an entry for each of the slab's sides.
pub fn candidates_of(
  at: Size,
  slabs: [Slab],
  neighbors: [List<Size>],
  miters: [List<Miter>],
) -> List<Candidate> {
  slab = slabs[at]
  var found = List<Candidate>()
  for index, side in slab.sides {
    for bevel in neighbors[at].flat_map(other => butting(slab, side, slabs, neighbors[at], other)) {
      folds = miters[index]
        .filter(miter => miter.bevel.other != bevel.other)
        .map(miter => { (miter.bevel.other, miter.bevel.stretch) })

      butt = butts.of(slab, index, bevel.stretch, slabs, neighbors[at], folds)
      found.push(Candidate { index, bevel, butt })
    }
  }

  found
}

// Returns the bevels on one side of a slab, in order along it, given that side's miters. The other
// lists have an entry for each slab.
pub fn find(
  at: Size,
  index: Size,
  miters: [Miter],
  slabs: [Slab],
  candidates: [List<Candidate>],
) -> List<Bevel> {
  var found = miters.map(miter => miter.bevel)
  for own in candidates[at] {
    if own.index != index { continue }

    // The other slab may stop at either piece of a wall that has a seam here.
    other = own.bevel.other
    rivals = candidates[other]
      .filter(rival => rival.bevel.other == at or own.butt.across_seam.has(rival.bevel.other))
      .map(rival => rival.butt)
    var kept = own.butt.stops_despite(rivals)
    for miter in miters {
      if miter.bevel.other == other { kept = probe.common(kept, miter.passed) }
    }

    found.append(kept.map(stretch => Bevel { ..own.bevel, stretch }))
  }

  found.retain(
    bevel => bevel.angle(slabs[at]).abs() >= least_angle and bevel.stretch.length() > touch
  )
  found.sort_by(bevel => bevel.stretch.from)
  found
}

// Where the side butts against one of another slab's faces. A model draws such an edge square, so
// that it touches that face along one line, and leaves a wedge of air or pokes into the wood.
fn butting(
  slab: Slab,
  side: Segment,
  slabs: [Slab],
  neighbors: [Size],
  other: Size,
) -> List<Bevel> {
  target = slabs[other]
  approach = approach_to(target, slab, side) else return []
  met = probe.union(quarters.flat_map(fraction => approach.opposite(fraction, target)))
  met.filter_map(stretch => {
    gaps = (approach.gap(stretch.from, 0.0), approach.gap(stretch.to, 0.0))
    if (gaps.0 - gaps.1).abs() > 2.0 * touch { return none }  // They can't touch at both ends.

    front = max(gaps.0, gaps.1)
    back = front + approach.flare
    if min(front, back) > touch or max(front, back) < -touch { return none }

    // If the wall is in pieces, it's enough that one of them touches.
    is_touched = neighbors.any(third => {
      slabs[third].is_parallel_to(target) and approach.touches(slabs[third], front)
    })

    if is_touched { Bevel { other, joint: :butt, stretch, front, back } } else { none }
  })
}

// A face may stop short of the middle of an edge, or have a seam there, so it's looked for at each
// of these fractions of the edge's thickness.
const quarters: [F64; 3] = [0.25, 0.5, 0.75]

// How far a plane is beyond one of a slab's sides.
data Approach {
  slab: read Slab,
  side: Segment,
  start: F64,  // The gap at the start of the side, on the good face.
  skew: F64,   // How much wider it gets with each millimeter along the side.
  flare: F64,  // How much wider it is at the back face.
}

// Returns none unless the side runs along the plane of the wall's face, at a slant.
fn approach_to(wall: Slab, slab: Slab, side: Segment) -> Approach? {
  outward = wall.local(slab.direction_in_space(side.outward())).z
  if outward.abs() < most_angle.to_radians().cos() { return none }

  face_depth = if outward > 0.0 { 0.0 } else { wall.thickness() }
  gaps = [(side.start, 0.0), (side.end, 0.0), (side.start, slab.thickness())].map(
    ((point, depth)) => {
      (face_depth - wall.local(slab.point_in_space(point, depth) - wall.origin).z) / outward
    }
  )

  // A narrow wall's plane may be well clear of a long side's far end.
  skew = (gaps[1] - gaps[0]) / side.length()
  if (gaps[1] - gaps[0]).abs() > touch and skew.abs() > most_bend { return none }

  // Most joints are square, so this saves looking for their faces.
  flare = gaps[2] - gaps[0]
  if flare.abs() < slab.thickness() * (least_angle / 2.0).to_radians() { return none }

  Approach { slab, side, start: gaps[0], skew, flare }
}

fn Approach.gap(self, distance: F64, fraction: F64) -> F64 {
  @start + @skew * distance + @flare * fraction
}

// Where the wall has a face in the plane, at this fraction of the way through the edge.
fn Approach.opposite(self, fraction: F64, wall: Slab) -> List<Stretch> {
  just_inside = @gap(0.0, fraction) + min(touch, wall.thickness() / 2.0)
  line = probe.beside(@slab, @side, just_inside, @slab.thickness() * fraction)
  direction = line.direction + @slab.direction_in_space(@side.outward()) * @skew
  Probe { ..line, direction }.inside(wall).filter(stretch => stretch.length() > touch)
}

// Whether the wall touches the edge as it's drawn, and doesn't only point at it from a distance.
// `front` is the gap on the good face.
fn Approach.touches(self, wall: Slab, front: F64) -> Bool {
  nearest = [0.0, touch].map(gap => ((gap - front) / @flare).clamp(0.0, 1.0))
  (nearest + quarters.filter(fraction => front + @flare * fraction <= touch)).any(fraction => {
    met = @opposite(fraction, wall)
    if front + @flare * fraction >= -touch { return not met.is_empty() }

    // Far enough behind the edge, a face is clear of a narrow slab altogether.
    not probe.common(met, @opposite(fraction, @slab)).is_empty()
  })
}

// The line where one of a slab's sides meets one of its faces. `normal` points out of that face.
data Arris {
  start: Spatial,
  end: Spatial,
  normal: Spatial,
  outward: Spatial,
  thickness: F64,
  is_good_face: Bool,
}

fn arris(slab: Slab, side: Segment, is_good_face: Bool) -> Arris {
  depth = if is_good_face { 0.0 } else { slab.thickness() }
  Arris {
    start: slab.point_in_space(side.start, depth),
    end: slab.point_in_space(side.end, depth),
    normal: if is_good_face { slab.facing } else { -slab.facing },
    outward: slab.direction_in_space(side.outward()),
    thickness: slab.thickness(),
    is_good_face,
  }
}

// `passed` is where the other slab runs on past the corner, so that the side may butt against it.
pub type Miter { bevel: Bevel, passed: List<Stretch> }

// Returns the miters on each of a slab's sides.
pub fn miters_of(at: Size, slabs: [Slab], neighbors: [List<Size>]) -> List<List<Miter>> {
  slab = slabs[at]
  var miters = List.filled(slab.sides.size, List<Miter>())
  for other in neighbors[at] {
    if slab.is_parallel_to(slabs[other]) { continue }

    var folds = List<Fold>()
    for index in 0..slab.sides.size { folds.append(folds_of(at, index, slabs, neighbors, other)) }
    for fold in folds {
      (own, theirs) = (fold.own, fold.theirs)
      beyond =
        own.shifted(theirs.outward * (2.0 * touch) - theirs.normal * (theirs.thickness / 2.0))

      // The miter halves the corner, and pivots on the line that the two slabs share.
      far = -slab.thickness() * (fold.turn / 2.0).tan()
      (front, back) = if own.is_good_face { (0.0, far) } else { (far, 0.0) }
      for stretch in fold.kept_despite(folds, slab, slabs[other]) {
        bevel = Bevel { other, joint: :miter, stretch, front, back }
        miters[fold.index].push(Miter { bevel, passed: beyond.inside(slabs[other]) })
      }
    }
  }

  miters
}

// A stretch of a side where one of its faces folds into one of another slab's, by `turn` radians.
data Fold { index: Size, own: Arris, theirs: Arris, stretch: Stretch, turn: F64 }

// Where a side and one of another slab's sides make a corner, with neither running past the other.
fn folds_of(
  at: Size,
  index: Size,
  slabs: [Slab],
  neighbors: [List<Size>],
  other: Size,
) -> List<Fold> {
  slab = slabs[at]
  side = slab.sides[index]

  // Few sides come near either face, so this saves comparing them with each of a curve's pieces.
  faces = [(true, true), (true, false), (false, true), (false, false)].filter(
    ((own_face, other_face)) => {
      arris(slab, side, own_face).reaches_plane_of(slabs[other], other_face)
    }
  )

  if faces.is_empty() { return [] }

  var folds = List<Fold>()
  for partner in slabs[other].sides {
    for (own_face, other_face) in faces {
      own = arris(slab, side, own_face)
      theirs = arris(slabs[other], partner, other_face)
      stretch = own.shared_with(theirs) else continue
      turn = own.miter_turn(theirs) else continue

      // Two slabs that meet at an inside corner leave a notch behind it. If a post or another panel
      // stands there, they butt against that. Both look from both sides, so that they agree.
      if turn < 0.0 {
        thirds = (neighbors[at] + neighbors[other]).filter(third => third != at and third != other)
        if own.is_notch_filled(theirs, turn, slabs, thirds) { continue }
        if theirs.is_notch_filled(own, turn, slabs, thirds) { continue }
      }

      folds.push(Fold { index, own, theirs, stretch, turn })
      break
    }
  }

  folds
}

// Where two slabs overlap, their wood can only be cut one way. But an opening that ends just there
// leaves a rail, and both sides of that seem to make an outside corner.
fn Fold.kept_despite(self, folds: [Fold], slab: Slab, other: Slab) -> List<Stretch> {
  if @turn < 0.0 { return [@stretch] }

  joint = slab.facing.cross(other.facing)
  var lost = List<Stretch>()
  for rival in folds {
    if rival.turn < 0.0 or rival.faces(slab, other) == @faces(slab, other) { continue }
    level = @own.line().level_with(rival.own.line(), rival.stretch, joint) else continue
    if level.overlap(@stretch) is not none and rival.beats(self, slab, other) { lost.push(level) }
  }

  probe.without([@stretch], lost).filter(stretch => stretch.length() > touch)
}

// The true corner is the one that less wood runs past, since an opening has wood to either side. A
// tie goes to the good faces. Both slabs ask this, and have to get the same answer.
fn Fold.beats(self, rival: Fold, slab: Slab, other: Slab) -> Bool {
  lead = rival.wood_beyond(slab, other) - @wood_beyond(slab, other)
  if lead.abs() > touch { lead > 0.0 } else { @faces(slab, other) > rival.faces(slab, other) }
}

// Whether each face is a good one, starting with the slab whose id sorts first.
fn Fold.faces(self, slab: Slab, other: Slab) -> (Bool, Bool) {
  (own, theirs) = (@own.is_good_face, @theirs.is_good_face)
  if slab.panel.id < other.panel.id { (own, theirs) } else { (theirs, own) }
}

// How much wood the two slabs have just beyond these sides, all along the line of the joint.
fn Fold.wood_beyond(self, slab: Slab, other: Slab) -> F64 {
  joint = slab.facing.cross(other.facing).normalize_or_zero()
  @own.wood_beyond(slab, joint) + @theirs.wood_beyond(other, joint)
}

fn Arris.wood_beyond(self, slab: Slab, joint: Spatial) -> F64 {
  start = slab.local(@start.mix(@end, 0.5) + @outward * (2.0 * touch) - slab.origin)
  probe.chords(slab.sides, start.xy(), slab.local(joint).xy()).sum(chord => chord.length())
}

fn Arris.line(self) -> Probe { @shifted(Spatial.zero()) }

fn Arris.shifted(self, by: Spatial) -> Probe {
  length = (@end - @start).length()
  Probe { start: @start + by, direction: (@end - @start) / length, length }
}

fn Arris.reaches_plane_of(self, slab: Slab, is_good_face: Bool) -> Bool {
  depth = if is_good_face { 0.0 } else { slab.thickness() }
  (a, b) = (slab.local(@start - slab.origin).z, slab.local(@end - slab.origin).z)
  min(a, b) <= depth + touch and max(a, b) >= depth - touch
}

// The part of this line that the other one runs along.
fn Arris.shared_with(self, other: Arris) -> Stretch? {
  length = (@end - @start).length()
  direction = (@end - @start) / length
  (a, b) = ((other.start - @start).dot(direction), (other.end - @start).dot(direction))
  shared = try Stretch { from: 0.0, to: length }.overlap(Stretch { from: min(a, b), to: max(a, b) })

  // Both of a veneer's faces are within touching distance, and only one can be at the corner.
  tolerance = min(touch, min(@thickness, other.thickness) / 2.0)
  for distance in [shared.from, shared.to] {
    theirs = other.start.mix(other.end, (distance - a) / (b - a))
    if (theirs - @start - direction * distance).length() > tolerance { return none }
  }

  // Lines that cross near their tips are that close for a short way too.
  other_length = (other.end - other.start).length()
  bend = direction.cross(other.end - other.start).length() / other_length
  is_crossing = bend > most_bend and bend * min(length, other_length) > 2.0 * touch
  is_through = @passes_through(other) or other.passes_through(self)
  if shared.length() > touch and not is_crossing and not is_through { shared } else { none }
}

// Whether this line leaves the other's face by over 5 degrees. A short enough piece of an edge is
// close to it all the same.
fn Arris.passes_through(self, other: Arris) -> Bool {
  rise = (@end - @start).dot(other.normal).abs()
  rise > 2.0 * touch and rise > (@end - @start).length() * most_angle.to_radians().cos()
}

// The angle in radians through which this face folds to become the other. It's positive around an
// outside corner. Returns none if the two don't make a miter.
fn Arris.miter_turn(self, other: Arris) -> F64? {
  // Where two faces meet at a flush butt joint, they're on opposite sides of the corner.
  is_one_surface = @normal.cross(@outward).dot(other.normal.cross(other.outward)) < 0.0
  turn = other.normal.dot(@outward).atan2(other.normal.dot(@normal))
  if not is_one_surface or turn.abs().to_degrees() > 2.0 * most_angle { return none }

  // Around an inside corner the slabs touch only along this line, as unrelated ones may. That's
  // common at a right angle, so there it's a joint only if the model's own outlines meet.
  is_square_inside_corner = (turn.to_degrees() + 90.0).abs() < least_angle
  if is_square_inside_corner and not (@is_good_face and other.is_good_face) { none } else { turn }
}

// Whether fixed panels are against this side, or in the way of the miter, along most of the corner.
fn Arris.is_notch_filled(self, other: Arris, turn: F64, slabs: [Slab], thirds: [Size]) -> Bool {
  shared = @shared_with(other) else return false
  fixed = thirds.filter(third => not slabs[third].panel.opens)
  shallow = min(@thickness, other.thickness) / 4.0
  [(touch, @thickness / 2.0), (shallow * (-turn / 2.0).tan(), shallow)].any(((reach, depth)) => {
    line = @shifted(@outward * reach - @normal * depth)
    shared.is_mostly_in(fixed.flat_map(third => line.inside(slabs[third])))
  })
}
