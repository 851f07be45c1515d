// Decides which of two slabs stops, where each has a side that seems to butt against the other.
import ./outline { Flat, Segment, negligible }
import ./probe { Probe, Stretch }
import ./slab { Slab, Spatial, touch }

// A stretch of one of a slab's sides, which lies along the other slab's face.
pub data Butt {
  slab: read Slab,
  side: Segment,
  stretch: Stretch,
  is_on_hull: Bool,
  across_seam: List<Size>,  // The fixed slabs that carry on from here, flat or around a miter.
}

// `folds` has each third slab that the side is mitered to, and where.
pub fn of(
  slab: Slab,
  index: Size,
  stretch: Stretch,
  slabs: [Slab],
  neighbors: [Size],
  folds: [(Size, Stretch)],
) -> Butt {
  side = slab.sides[index]
  line = probe.beside(slab, side, touch + negligible, slab.thickness() / 2.0)
  in_plane = neighbors
    .filter(third => slabs[third].is_parallel_to(slab))
    .flat_map(third => line.inside(slabs[third]).map(wood => (third, wood)))
  beyond = (in_plane + folds).filter(((third, wood)) => {
    not slabs[third].panel.opens and wood.overlap(stretch) is not none
  })

  is_seam = stretch.is_mostly_in(beyond.map(each => each.1))
  across_seam = if is_seam { beyond.map(each => each.0) } else { List<Size>() }
  Butt { slab, side, stretch, is_on_hull: slab.is_on_hull(index), across_seam }
}

// `overrun` is how many millimeters a panel runs on beyond the other's far face. It's negative if
// the panel falls short of that.
pub data Contender { id: Str, overrun: F64 }

// Overruns that are closer than this may differ only by rounding in the model.
const least_lead = 0.1

// A tie goes by id, since that's the same however the model is ordered or turned.
pub fn Contender.runs_past(self, other: Contender) -> Bool {
  if @overrun > other.overrun + least_lead { return true }
  if other.overrun > @overrun + least_lead { return false }
  @id > other.id
}

pub proof fn exactly_one_runs_past(first: Contender, second: Contender) {
  require first.id != second.id

  claim first.runs_past(second) != second.runs_past(first)
}

// The parts of this butt that still stop at the other slab, given that slab's butts against this.
pub fn Butt.stops_despite(self, rivals: [Butt]) -> List<Stretch> {
  var kept: List<Stretch> = [@stretch], is_contested = false
  for rival in rivals {
    shared = @shared_with(rival) else continue
    theirs = rival.shared_with(self) else continue
    is_contested = true
    if not @runs_past(shared, rival, theirs) { continue }

    to_either_side = [
      Stretch { from: @stretch.from, to: shared.from },
      Stretch { from: shared.to, to: @stretch.to },
    ]
    kept = probe.common(kept, probe.common(to_either_side, @overtaken_by(rival, theirs)))
  }

  if not is_contested and rivals.any(rival => @is_over_shoulder_of(rival)) { [] } else { kept }
}

// `own` is on this side, and `theirs` is on the rival's. Both slabs ask this about a stretch that
// they share, so each has to get the same two overruns.
fn Butt.runs_past(self, own: Stretch, rival: Butt, theirs: Stretch) -> Bool {
  contender = @contender(own, rival.slab)

  // A hull edge's bevel isn't reported, so in any doubt this one has to be.
  if rival.is_on_hull and contender.overrun < -touch { return false }
  contender.runs_past(rival.contender(theirs, @slab))
}

// Whether this side only covers a part of the rival's slab that slopes or curves away from its
// edge.
fn Butt.is_over_shoulder_of(self, rival: Butt) -> Bool {
  half_of_end = rival.slab.thickness() / 2.0 / @joint_with(rival.slab).length()
  @contender(@stretch, rival.slab).overrun >= -half_of_end
    and @runs_past(@stretch, rival, rival.stretch)
    and @overtaken_by(rival, rival.stretch).is_empty()
}

// Where the rival's slab reaches farther than it does along `level`, as it does if it steps up.
// Wood that reaches no farther, such as a sloping side's, is no reason for a bevel.
fn Butt.overtaken_by(self, rival: Butt, level: Stretch) -> List<Stretch> {
  beyond = rival.slab.point_in_space(
    rival.middle_of(level) + rival.side.outward() * touch,
    rival.slab.thickness() / 2.0,
  )

  direction = @slab.direction_in_space(@side.direction())
  start = beyond - direction * @level_with(beyond, rival.slab)
  probe.common(Probe { start, direction, length: @side.length() }.inside(rival.slab), [@stretch])
}

// The part of this butt that's level with the rival, along the joint.
fn Butt.shared_with(self, rival: Butt) -> Stretch? {
  a = @level_with(rival.slab.point_in_space(rival.at(rival.stretch.from), 0.0), rival.slab)
  b = @level_with(rival.slab.point_in_space(rival.at(rival.stretch.to), 0.0), rival.slab)
  shared = try @stretch.overlap(Stretch { from: min(a, b), to: max(a, b) })
  if shared.length() > touch { shared } else { none }
}

fn Butt.contender(self, shared: Stretch, other: Slab) -> Contender {
  if not @across_seam.is_empty() {
    return Contender { id: @slab.panel.id, overrun: F64.infinity() }
  }

  is_from_front = other.local(@slab.direction_in_space(@side.outward())).z > 0.0
  beyond = [0.0, @slab.thickness()].map(depth => {
    reached = other.local(@slab.point_in_space(@middle_of(shared), depth) - other.origin).z
    if is_from_front { reached - other.thickness() } else { -reached }
  })

  Contender { id: @slab.panel.id, overrun: max(beyond[0], beyond[1]) / @joint_with(other).length() }
}

fn Butt.middle_of(self, stretch: Stretch) -> Flat { @at((stretch.from + stretch.to) / 2.0) }

fn Butt.at(self, distance: F64) -> Flat { @side.start + @side.direction() * distance }

// The distance along this side at which it's as far along the joint as this point is. A short side,
// such as a piece of a curve, may be well out of line with the joint.
fn Butt.level_with(self, point: Spatial, other: Slab) -> F64 {
  joint = @joint_with(other)
  (point - @slab.point_in_space(@side.start, 0.0)).dot(joint)
    / @slab.direction_in_space(@side.direction()).dot(joint)
}

// This points along the joint, and its length is the sine of the angle between the slabs.
fn Butt.joint_with(self, other: Slab) -> Spatial { @slab.facing.cross(other.facing) }
