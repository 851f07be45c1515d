// Finds the corners where two slabs fold into each other, and neither runs past.
import ./bevels { Bevel, least_angle, most_angle, most_skew }
import ./outline { Segment }
import ./probe { Probe, Stretch }
import ./slab { Slab, Spatial, most_bend, touch }

// The line where one of a slab's sides meets one of its faces. `normal` points out of that face.
data Arris {
  start: Spatial,
  end: Spatial,
  normal: Spatial,
  outward: Spatial,
  thickness: F64,
  is_good_face: Bool,
}

fn arris(slab: Slab, side: Segment, is_good_face: Bool) -> Arris {
  depth = if is_good_face { 0.0 } else { slab.thickness() }
  Arris {
    start: slab.point_in_space(side.start, depth),
    end: slab.point_in_space(side.end, depth),
    normal: if is_good_face { slab.facing } else { -slab.facing },
    outward: slab.direction_in_space(side.outward()),
    thickness: slab.thickness(),
    is_good_face,
  }
}

// `passed` is where the other slab runs on past the corner, so that the side may butt against it.
pub data Miter { bevel: Bevel, passed: List<Stretch> }

// Returns the miters on each of a slab's sides.
pub fn of(at: Size, slabs: [Slab], neighbors: [List<Size>]) -> List<List<Miter>> {
  slab = slabs[at]
  var miters = List.filled(slab.sides.size, List<Miter>())
  for other in neighbors[at] {
    if slab.is_parallel_to(slabs[other]) { continue }

    var folds = List<Fold>()
    for index in 0..slab.sides.size { folds.append(folds_of(at, index, slabs, neighbors, other)) }
    for fold in folds {
      (own, theirs) = (fold.own, fold.theirs)
      beyond =
        own.shifted(theirs.outward * (2.0 * touch) - theirs.normal * (theirs.thickness / 2.0))

      // The miter halves the corner, and pivots on the line that the two slabs share.
      far = -slab.thickness() * (fold.turn / 2.0).tan()
      (front, back) = if own.is_good_face { (0.0, far) } else { (far, 0.0) }
      for stretch in fold.kept_despite(folds, slab, slabs[other]) {
        bevel = Bevel { other, joint: :miter, stretch, front, back }
        miters[fold.index].push(Miter { bevel, passed: beyond.inside(slabs[other]) })
      }
    }
  }

  miters
}

// A stretch of a side where one of its faces folds into one of another slab's, by `turn` radians.
data Fold { index: Size, own: Arris, theirs: Arris, stretch: Stretch, turn: F64 }

// Where a side and one of another slab's sides make a corner, with neither running past the other.
fn folds_of(
  at: Size,
  index: Size,
  slabs: [Slab],
  neighbors: [List<Size>],
  other: Size,
) -> List<Fold> {
  slab = slabs[at]
  side = slab.sides[index]

  // Few sides come near either face, so this saves comparing them with each of a curve's pieces.
  faces = [(true, true), (true, false), (false, true), (false, false)].filter(
    ((own_face, other_face)) => {
      arris(slab, side, own_face).reaches_plane_of(slabs[other], other_face)
    }
  )

  if faces.is_empty() { return [] }

  var folds = List<Fold>()
  for partner in slabs[other].sides {
    for (own_face, other_face) in faces {
      own = arris(slab, side, own_face)
      theirs = arris(slabs[other], partner, other_face)
      stretch = own.shared_with(theirs) else continue
      turn = own.miter_turn(theirs) else continue

      // Two slabs that meet at an inside corner leave a notch behind it. If a post or another panel
      // stands there, they butt against that. Both look from both sides, so that they agree.
      if turn < 0.0 {
        thirds = (neighbors[at] + neighbors[other]).filter(third => third != at and third != other)
        if own.is_notch_filled(theirs, turn, slabs, thirds) { continue }
        if theirs.is_notch_filled(own, turn, slabs, thirds) { continue }
      }

      folds.push(Fold { index, own, theirs, stretch, turn })
      break
    }
  }

  folds
}

// Where two slabs overlap, their wood can only be cut one way. But an opening that ends just there
// leaves a rail, and both sides of that seem to make an outside corner.
fn Fold.kept_despite(self, folds: [Fold], slab: Slab, other: Slab) -> List<Stretch> {
  if @turn < 0.0 { return [@stretch] }

  joint = slab.facing.cross(other.facing)
  var lost = List<Stretch>()
  for rival in folds {
    if rival.turn < 0.0 or rival.faces(slab, other) == @faces(slab, other) { continue }
    level = @own.line().level_with(rival.own.line(), rival.stretch, joint) else continue
    if level.overlap(@stretch) is not none and rival.beats(self, slab, other) { lost.push(level) }
  }

  probe.without([@stretch], lost).filter(stretch => stretch.length() > touch)
}

// The true corner is the one that less wood runs past, since an opening has wood to either side. A
// tie goes to the good faces. Both slabs ask this, and have to get the same answer.
fn Fold.beats(self, rival: Fold, slab: Slab, other: Slab) -> Bool {
  lead = rival.wood_beyond(slab, other) - @wood_beyond(slab, other)
  if lead.abs() > touch { lead > 0.0 } else { @faces(slab, other) > rival.faces(slab, other) }
}

// Whether each face is a good one, starting with the slab whose id sorts first.
fn Fold.faces(self, slab: Slab, other: Slab) -> (Bool, Bool) {
  (own, theirs) = (@own.is_good_face, @theirs.is_good_face)
  if slab.panel.id < other.panel.id { (own, theirs) } else { (theirs, own) }
}

// How much wood the two slabs have just beyond these sides, all along the line of the joint.
fn Fold.wood_beyond(self, slab: Slab, other: Slab) -> F64 {
  joint = slab.facing.cross(other.facing).normalize_or_zero()
  @own.wood_beyond(slab, joint) + @theirs.wood_beyond(other, joint)
}

fn Arris.wood_beyond(self, slab: Slab, joint: Spatial) -> F64 {
  start = slab.local(@start.mix(@end, 0.5) + @outward * (2.0 * touch) - slab.origin)
  probe.chords(slab.sides, start.xy(), slab.local(joint).xy()).sum(chord => chord.length())
}

fn Arris.line(self) -> Probe { @shifted(Spatial.zero()) }

fn Arris.shifted(self, by: Spatial) -> Probe {
  length = (@end - @start).length()
  Probe { start: @start + by, direction: (@end - @start) / length, length }
}

fn Arris.reaches_plane_of(self, slab: Slab, is_good_face: Bool) -> Bool {
  depth = if is_good_face { 0.0 } else { slab.thickness() }
  (a, b) = (slab.local(@start - slab.origin).z, slab.local(@end - slab.origin).z)
  min(a, b) <= depth + touch and max(a, b) >= depth - touch
}

// The part of this line that the other one runs along.
fn Arris.shared_with(self, other: Arris) -> Stretch? {
  length = (@end - @start).length()
  direction = (@end - @start) / length
  (a, b) = ((other.start - @start).dot(direction), (other.end - @start).dot(direction))
  shared = try Stretch { from: 0.0, to: length }.overlap(Stretch { from: min(a, b), to: max(a, b) })

  // Both of a veneer's faces are within touching distance, and only one can be at the corner.
  tolerance = min(touch, min(@thickness, other.thickness) / 2.0)
  for distance in [shared.from, shared.to] {
    theirs = other.start.mix(other.end, (distance - a) / (b - a))
    if (theirs - @start - direction * distance).length() > tolerance { return none }
  }

  // Lines that cross near their tips are that close for a short way too.
  other_length = (other.end - other.start).length()
  bend = direction.cross(other.end - other.start).length() / other_length
  is_crossing = bend > most_bend and bend * min(length, other_length) > 2.0 * touch
  is_through = @passes_through(other) or other.passes_through(self)
  if shared.length() > touch and not is_crossing and not is_through { shared } else { none }
}

// Whether this line is too skewed to run along the other's face. A short enough piece of an edge is
// close to it all the same.
fn Arris.passes_through(self, other: Arris) -> Bool {
  rise = (@end - @start).dot(other.normal).abs()
  rise > 2.0 * touch and rise > (@end - @start).length() * (90.0 - most_skew).to_radians().cos()
}

// The angle in radians through which this face folds to become the other. It's positive around an
// outside corner. Returns none if the two don't make a miter.
fn Arris.miter_turn(self, other: Arris) -> F64? {
  // Where two faces meet at a flush butt joint, they're on opposite sides of the corner.
  is_one_surface = @normal.cross(@outward).dot(other.normal.cross(other.outward)) < 0.0
  turn = other.normal.dot(@outward).atan2(other.normal.dot(@normal))
  if not is_one_surface or turn.abs().to_degrees() > 2.0 * most_angle { return none }

  // Around an inside corner the slabs touch only along this line, as unrelated ones may. That's
  // common at a right angle, so there it's a joint only if the model's own outlines meet.
  is_square_inside_corner = (turn.to_degrees() + 90.0).abs() < least_angle
  if is_square_inside_corner and not (@is_good_face and other.is_good_face) { none } else { turn }
}

// Whether fixed panels are against this side, or in the way of the miter, along most of the corner.
fn Arris.is_notch_filled(self, other: Arris, turn: F64, slabs: [Slab], thirds: [Size]) -> Bool {
  shared = @shared_with(other) else return false
  fixed = thirds.filter(third => not slabs[third].panel.opens)
  shallow = min(@thickness, other.thickness) / 4.0
  [(touch, @thickness / 2.0), (shallow * (-turn / 2.0).tan(), shallow)].any(((reach, depth)) => {
    line = @shifted(@outward * reach - @normal * depth)
    shared.is_mostly_in(fixed.flat_map(third => line.inside(slabs[third])))
  })
}
