// Decides which of two slabs stops, where each has a side that seems to butt against the other.
import ./outline { Flat, Segment, negligible }
import ./probe { Probe, Stretch }
import ./slab { Slab, Spatial, touch }

// A stretch of one of a slab's sides, which lies along the other slab's face.
pub data Butt {
  slab: read Slab,
  side: Segment,
  stretch: Stretch,
  is_on_hull: Bool,
  is_seam: Bool,  // Another fixed panel carries on from here, in the same plane.
}

// The sine of half a degree. Slabs that are closer than that to parallel lie the same way.
const most_bend = 0.0087

pub fn of(slab: Slab, index: Size, stretch: Stretch, slabs: [Slab], neighbors: [Size]) -> Butt {
  side = slab.sides[index]
  line = probe.beside(slab, side, touch + negligible, slab.thickness() / 2.0)
  is_seam = neighbors.any(third => {
    not slabs[third].panel.opens
      and slabs[third].facing.cross(slab.facing).length() < most_bend
      and line.is_inside_for_most_of(stretch, slabs[third])
  })

  Butt { slab, side, stretch, is_on_hull: slab.is_on_hull(index), is_seam }
}

// `overrun` is how many millimeters a panel runs on beyond the other's far face. It's negative if
// the panel falls short of that.
pub data Contender { id: Str, overrun: F64 }

// Overruns that are closer than this may differ only by rounding in the model.
const least_lead = 0.1

// A tie goes by id, since that's the same however the model is ordered or turned.
pub fn Contender.runs_past(self, other: Contender) -> Bool {
  if @overrun > other.overrun + least_lead { return true }
  if other.overrun > @overrun + least_lead { return false }
  @id > other.id
}

pub proof fn exactly_one_runs_past(first: Contender, second: Contender) {
  require first.id != second.id

  claim first.runs_past(second) != second.runs_past(first)
}

// The parts of this butt that still stop at the other slab, given that slab's butts against this.
pub fn Butt.stops_despite(self, rivals: [Butt]) -> List<Stretch> {
  var kept: List<Stretch> = [@stretch], is_contested = false
  for rival in rivals {
    shared = @shared_with(rival) else continue
    theirs = rival.shared_with(self) else continue
    kept = probe.common(kept, @left_by(rival, shared, theirs))
    is_contested = true
  }

  // The other slab stops elsewhere along the joint, and this side may be over just its shoulder.
  is_over_shoulder = not is_contested and rivals.any(rival => {
    @runs_right_past(rival.slab) and @overtaken_by(rival, rival.stretch).is_empty()
  })

  if is_over_shoulder { [] } else { kept }
}

// `shared` and `theirs` are one stretch of the joint, on this side and on the rival's. Both slabs
// ask this, so each has to get the same two overruns.
fn Butt.left_by(self, rival: Butt, shared: Stretch, theirs: Stretch) -> List<Stretch> {
  if not @contender(shared, rival.slab).runs_past(rival.contender(theirs, @slab)) {
    return [@stretch]
  }

  // A hull edge's bevel isn't reported, so in any doubt this one has to be.
  if rival.is_on_hull and not @runs_right_past(rival.slab) { return [@stretch] }

  probe.common(@overtaken_by(rival, theirs), [
    Stretch { from: @stretch.from, to: shared.from },
    Stretch { from: shared.to, to: @stretch.to },
  ])
}

// Where the rival's slab reaches farther than it does along `level`, as it does if it steps up.
// Wood that reaches no farther, such as a sloping side's, is no reason for a bevel.
fn Butt.overtaken_by(self, rival: Butt, level: Stretch) -> List<Stretch> {
  beyond = rival.slab.point_in_space(
    rival.middle_of(level) + rival.side.outward() * touch,
    rival.slab.thickness() / 2.0,
  )

  direction = @slab.direction_in_space(@side.direction())
  start = beyond - direction * @distance_to(beyond)
  probe.common(Probe { start, direction, length: @side.length() }.inside(rival.slab), [@stretch])
}

// The part of this butt that's level with the rival, along the joint.
fn Butt.shared_with(self, rival: Butt) -> Stretch? {
  a = @distance_to(rival.slab.point_in_space(rival.at(rival.stretch.from), 0.0))
  b = @distance_to(rival.slab.point_in_space(rival.at(rival.stretch.to), 0.0))
  shared = try @stretch.overlap(Stretch { from: min(a, b), to: max(a, b) })
  if shared.length() > touch { shared } else { none }
}

fn Butt.runs_right_past(self, other: Slab) -> Bool { @contender(@stretch, other).overrun >= -touch }

fn Butt.contender(self, shared: Stretch, other: Slab) -> Contender {
  if @is_seam {
    return Contender { id: @slab.panel.id, overrun: F64.infinity() }
  }

  is_from_front = other.local(@slab.direction_in_space(@side.outward())).z > 0.0
  beyond = [0.0, @slab.thickness()].map(depth => {
    reached = other.local(@slab.point_in_space(@middle_of(shared), depth) - other.origin).z
    if is_from_front { reached - other.thickness() } else { -reached }
  })

  sine = @slab.facing.cross(other.facing).length()
  Contender { id: @slab.panel.id, overrun: max(beyond[0], beyond[1]) / sine }
}

fn Butt.middle_of(self, stretch: Stretch) -> Flat { @at((stretch.from + stretch.to) / 2.0) }

fn Butt.at(self, distance: F64) -> Flat { @side.start + @side.direction() * distance }

// How far along this side a point in space is.
fn Butt.distance_to(self, point: Spatial) -> F64 {
  (point - @slab.point_in_space(@side.start, 0.0)).dot(@slab.direction_in_space(@side.direction()))
}
