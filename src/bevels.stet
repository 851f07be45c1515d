// Finds the edges that can't be cut square, because they meet another panel at a slant.
import ./outline { Segment }
import ./probe { Probe, Stretch }
import ./slab { Slab, touch }

// `front` and `back` are how far the good face and the back face have to reach beyond the modeled
// edge. They're negative where a face has to stop short of it.
pub data Bevel {
  other: Size,  // The slab that it's cut against.
  stretch: Stretch,
  front: F64,
  back: F64,
}

// In degrees from square. Less than the least is rounding in the model, and beyond the most, one
// panel lies on the other.
const least_angle = 0.5
const most_angle = 85.0

// In degrees from square. It's positive if the back face is the longer one.
pub fn Bevel.angle(self, slab: Slab) -> F64 {
  (@back - @front).atan2(slab.thickness()).to_degrees()
}

pub fn Bevel.overhang(self) -> F64 { max(max(@front, @back), 0.0) }

// Returns the bevels on one side of a slab, in order along it.
pub fn find(slab: Slab, side: Segment, slabs: [Slab], neighbors: [Size]) -> List<Bevel> {
  var found = neighbors.flat_map(other => butting(slab, side, slabs, other))
  found.retain(bevel => bevel.angle(slab).abs() >= least_angle and bevel.stretch.length() > touch)
  found.sort_by(bevel => bevel.stretch.from)
  found
}

// Where the side butts against one of another slab's faces. A model draws such an edge square, so
// that it touches that face along one line, and leaves a wedge of air or pokes into the wood.
fn butting(slab: Slab, side: Segment, slabs: [Slab], other: Size) -> List<Bevel> {
  target = slabs[other]
  outward = target.local(slab.direction_in_space(side.outward())).z
  if outward.abs() < most_angle.to_radians().cos() { return [] }

  face_depth = if outward > 0.0 { 0.0 } else { target.thickness() }
  gaps = [(side.start, 0.0), (side.end, 0.0), (side.start, slab.thickness())].map(
    ((point, depth)) => {
      (face_depth - target.local(slab.point_in_space(point, depth) - target.origin).z) / outward
    }
  )
  if (gaps[0] - gaps[1]).abs() > touch { return [] }  // The side doesn't run along that face.

  front = max(gaps[0], gaps[1])
  back = front + gaps[2] - gaps[0]
  if min(front, back) > touch or max(front, back) < -touch { return [] }

  just_inside = (front + back) / 2.0 + min(touch, target.thickness() / 2.0)
  line = probe.beside(slab, side, just_inside, slab.thickness() / 2.0)
  line.inside(target).map(stretch => Bevel { other, stretch, front, back })
}

// Where a probe passes through the wedge of wood that this bevel adds to one of a slab's sides.
pub fn Bevel.wedge_along(self, line: Probe, slab: Slab, side: Segment) -> Stretch? {
  start = slab.local(line.start - slab.point_in_space(side.start, 0.0))
  rate = slab.local(line.direction)
  (along, along_rate) = (start.xy().dot(side.direction()), rate.xy().dot(side.direction()))
  (out, out_rate) = (start.xy().dot(side.outward()), rate.xy().dot(side.outward()))
  slope = (@back - @front) / slab.thickness()

  var inside = line.whole()
  inside = try inside.where_positive(start.z, rate.z)
  inside = try inside.where_positive(slab.thickness() - start.z, -rate.z)
  inside = try inside.where_positive(along - @stretch.from, along_rate)
  inside = try inside.where_positive(@stretch.to - along, -along_rate)
  inside = try inside.where_positive(out, out_rate)
  inside.where_positive(@front + slope * start.z - out, slope * rate.z - out_rate)
}
