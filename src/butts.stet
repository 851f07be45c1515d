// Decides which of two slabs stops, where each has a side that seems to butt against the other.
import ./outline { Flat, Segment }
import ./probe { Probe, Stretch }
import ./slab { Slab, Spatial, touch }

// A stretch of one of a slab's sides, which lies along the other slab's face.
pub data Butt { slab: read Slab, side: Segment, stretch: Stretch }

// `overrun` is how many millimeters a panel runs on beyond the other's far face. It's negative if
// the panel falls short of that.
pub data Contender { id: Str, overrun: F64 }

// Overruns that are closer than this may differ only by rounding in the model.
const least_lead = 0.1

// A tie goes by id, since that's the same however the model is ordered or turned.
pub fn Contender.runs_past(self, other: Contender) -> Bool {
  if @overrun > other.overrun + least_lead { return true }
  if other.overrun > @overrun + least_lead { return false }
  @id > other.id
}

pub proof fn exactly_one_runs_past(first: Contender, second: Contender) {
  require first.id != second.id

  claim first.runs_past(second) != second.runs_past(first)
}

// The parts of this butt that still stop at the rival's slab. Both slabs ask this, so each has to
// get the same two overruns.
pub fn Butt.stops_despite(self, rival: Butt, is_rival_on_hull: Bool) -> List<Stretch> {
  shared = @beside(rival.slab, rival.line()) else return [@stretch]
  theirs = rival.beside(@slab, @line()) else return [@stretch]
  own = @contender(shared, rival.slab)
  if not own.runs_past(rival.contender(theirs, @slab)) { return [@stretch] }

  // A hull edge's bevel isn't reported, so in any doubt this one has to be.
  if is_rival_on_hull and own.overrun < -touch { return [@stretch] }

  // To either side of the rival's edge, its slab may step up and run past this one. Wood that
  // reaches no farther than that edge, as a sloping side's does, is no reason for a bevel.
  beyond = rival.slab.point_in_space(
    rival.middle_of(theirs) + rival.side.outward() * touch,
    rival.slab.thickness() / 2.0,
  )

  direction = @slab.direction_in_space(@side.direction())
  start = beyond - direction * @distance_to(beyond)
  probe.common(Probe { start, direction, length: @side.length() }.inside(rival.slab), [
    Stretch { from: @stretch.from, to: shared.from },
    Stretch { from: shared.to, to: @stretch.to },
  ])
}

// The part of this butt that's level with a line on another slab, along the joint.
pub fn Butt.beside(self, other: Slab, line: Segment) -> Stretch? {
  a = @distance_to(other.point_in_space(line.start, 0.0))
  b = @distance_to(other.point_in_space(line.end, 0.0))
  shared = try @stretch.overlap(Stretch { from: min(a, b), to: max(a, b) })
  if shared.length() > touch { shared } else { none }
}

fn Butt.contender(self, shared: Stretch, other: Slab) -> Contender {
  is_from_front = other.local(@slab.direction_in_space(@side.outward())).z > 0.0
  beyond = [0.0, @slab.thickness()].map(depth => {
    reached = other.local(@slab.point_in_space(@middle_of(shared), depth) - other.origin).z
    if is_from_front { reached - other.thickness() } else { -reached }
  })

  sine = @slab.facing.cross(other.facing).length()
  Contender { id: @slab.panel.id, overrun: max(beyond[0], beyond[1]) / sine }
}

fn Butt.line(self) -> Segment { Segment { start: @at(@stretch.from), end: @at(@stretch.to) } }

fn Butt.middle_of(self, stretch: Stretch) -> Flat { @at((stretch.from + stretch.to) / 2.0) }

fn Butt.at(self, distance: F64) -> Flat { @side.start + @side.direction() * distance }

// How far along this side a point in space is.
fn Butt.distance_to(self, point: Spatial) -> F64 {
  (point - @slab.point_in_space(@side.start, 0.0)).dot(@slab.direction_in_space(@side.direction()))
}
