// A panel that has been checked and laid flat, and that remembers where it was in space.
import vectors { Vec3, vec2, vec3 }
import ./model { Panel }
import ./outline { Flat, Segment }

pub type Spatial = Vec3<F64>

// Surfaces that are within this many millimeters of each other count as touching.
pub const touch = 0.5

// The cosine of the most that `grain` may lean out of the panel, or `facing` away from square.
const least_alignment = 0.5

// A slab is seen from its good face. Its x runs along the grain, its y runs to the left of that,
// and both start at 0. Its depth runs from 0 at the good face to its thickness at the back.
pub data Slab {
  panel: read Panel,
  origin: Spatial,
  along: Spatial,
  across: Spatial,
  facing: Spatial,
  sides: List<Segment>,  // These run counterclockwise, whichever way the model has them.
  is_reversed: Bool,
}

pub fn spatial(triple: model.Triple) -> Spatial { vec3(triple[0], triple[1], triple[2]) }

// The direction of x comes from the grain alone. The outline has no say in it.
pub fn lay_flat(panel: Panel) -> Slab {
  claim if succeeds { identical(result.panel, panel) and result.follows_grain() }

  var corners = corners_of(panel)
  normal = normal_of(corners) else panel.refuse(:no_area)
  if not is_flat(corners, normal) { panel.refuse(:not_flat) }

  lean = (direction_of(panel.facing) else panel.refuse(:unclear_facing)).dot(normal)
  if lean.abs() < least_alignment { panel.refuse(:unclear_facing) }
  is_reversed = lean < 0.0
  facing = if is_reversed { -normal } else { normal }
  if is_reversed { corners[1..].reverse() }

  proof reverses_unit(normal)
  grain = direction_of(panel.grain) else panel.refuse(:unclear_grain)
  along = grain_axis(grain, facing) else panel.refuse(:unclear_grain)
  across = facing.cross(along)
  proof completes_axes(along, facing)

  points =
    corners.map(corner => vec2((corner - corners[0]).dot(along), (corner - corners[0]).dot(across)))
  low = outline.bounds(points).low
  origin = corners[0] + along * low.x + across * low.y
  sides = List.filled_by(points.size, i => Segment {
    start: points[i] - low,
    end: points[(i + 1) % points.size] - low,
  })

  slab = Slab { panel, origin, along, across, facing, sides, is_reversed }
  slab.check_outline()
  slab
}

// Returns none for a vector that's too short to point anywhere, since its square could underflow.
fn direction_of(triple: model.Triple) -> Spatial? {
  claim if result is some(direction) {
    is_within(direction, 2.0) and identical(direction, heading(triple))
  }

  vector = spatial(triple)
  if vector.length() < 1e-20 { none } else { vector / vector.length() }
}

// The grain's direction within the face. Returns none if it leans too far out of that.
fn grain_axis(grain: Spatial, facing: Spatial) -> Spatial? {
  proved require is_within(grain, 2.0), is_unit(facing, 2e-14)
  claim if result is some(along) { is_unit(along, 1e-14) and along.dot(facing).abs() <= 1e-12 }
  claim if result is some(along) { runs_with(grain, along, facing.cross(along)) }

  in_plane = grain - facing * grain.dot(facing)
  if in_plane.length() < least_alignment { none } else { in_plane / in_plane.length() }
}

// Many programs close an outline by repeating its first corner.
fn corners_of(panel: Panel) -> List<Spatial> {
  claim every corner in result { is_within(corner, 1e6) }

  var corners = panel.outline.map(corner => spatial(corner))
  if corners.size > 1 and corners.first() == corners.last() { _ = corners.pop() }
  corners
}

// The corners run counterclockwise around the result.
fn normal_of(corners: [Spatial]) -> Spatial? {
  proved require every corner in corners { is_within(corner, 1e6) }
  claim if result is some(normal) { is_unit(normal, 1e-14) }

  var twice_area = vec3(0.0, 0.0, 0.0)
  for i in 2..corners.size {
    invariant is_within(twice_area, F64(i) * 2e13)

    twice_area += (corners[i - 1] - corners[0]).cross(corners[i] - corners[0])
  }

  prove is_within(twice_area, 1e28)
  if twice_area.length() < outline.negligible { none } else { twice_area / twice_area.length() }
}

fn is_flat(corners: [Spatial], normal: Spatial) -> Bool {
  var lowest = 0.0, highest = 0.0
  for corner in corners {
    height = (corner - corners[0]).dot(normal)
    lowest = min(lowest, height)
    highest = max(highest, height)
  }

  highest - lowest <= touch
}

fn Slab.check_outline(self) {
  for index, side in @sides {
    if side.length() < 10.0 * outline.negligible { @panel.refuse(:empty_edge(@edge_number(index))) }
  }

  if outline.meets_itself(@sides) { @panel.refuse(:crosses_itself) }
  if min(@size().x, @size().y) < 0.1 { @panel.refuse(:no_area) }
  for number in @panel.hull_edges + @panel.hidden_edges {
    if not (1 <= number <= @sides.size) { @panel.refuse(:no_such_edge(number)) }
  }
}

pub fn Slab.thickness(self) -> F64 { @panel.thickness }

pub fn Slab.point_in_space(self, point: Flat, depth: F64) -> Spatial {
  @origin + @direction_in_space(point) - @facing * depth
}

pub fn Slab.direction_in_space(self, direction: Flat) -> Spatial {
  @along * direction.x + @across * direction.y
}

// A direction's x, y and depth.
pub fn Slab.local(self, direction: Spatial) -> Spatial {
  vec3(direction.dot(@along), direction.dot(@across), -direction.dot(@facing))
}

// The length along the grain, and the width across it.
pub fn Slab.size(self) -> Flat { outline.bounds(@sides.map(side => side.start)).high }

// The model's number for one of `sides`. Edge 1 runs from its first corner to its second.
pub fn Slab.edge_number(self, index: Int) -> Int {
  if @is_reversed { @sides.size - index } else { index + 1 }
}

// The positions in `sides` of the model's edges 1, 2, 3 and so on.
pub fn Slab.sides_in_model_order(self) -> List<Size> {
  List.filled_by(@sides.size, at => if @is_reversed { @sides.size - 1 - at } else { at })
}

// The rest of this file says what laying flat has to mean. Its tolerances are for rounding alone.

// The slab's axes are square to each other and don't stretch it, and x runs with the panel's grain.
pub spec fn Slab.follows_grain(self) -> Bool {
  are_axes(@along, @across, @facing) and runs_with(heading(@panel.grain), @along, @across)
}

// None of the grain runs across, and it points forward along.
spec fn runs_with(grain: Spatial, along: Spatial, across: Spatial) -> Bool {
  across.dot(grain).abs() <= 1e-9 and along.dot(grain) >= 0.49
}

spec fn heading(triple: model.Triple) -> Spatial {
  vector = vec3(triple[0], triple[1], triple[2])
  vector / vector.length()
}

spec fn are_axes(along: Spatial, across: Spatial, facing: Spatial) -> Bool {
  is_unit(along, 1e-9)
    and is_unit(across, 1e-9)
    and is_unit(facing, 1e-9)
    and along.dot(facing).abs() <= 1e-9
    and across.dot(facing).abs() <= 1e-9
    and across.dot(along).abs() <= 1e-9
    and identical(across, facing.cross(along))
}

spec fn is_unit(direction: Spatial, tolerance: F64) -> Bool {
  is_within(direction, 1.001) and (direction.dot(direction) - 1.0).abs() <= tolerance
}

spec fn is_within(point: Spatial, limit: F64) -> Bool {
  point.x.abs() <= limit and point.y.abs() <= limit and point.z.abs() <= limit
}

proof fn completes_axes(along: Spatial, facing: Spatial) {
  require is_unit(along, 1e-14), is_unit(facing, 2e-14), along.dot(facing).abs() <= 1e-12
  claim are_axes(along, facing.cross(along), facing)

  // This is Lagrange's identity.
  spec across = facing.cross(along)
  spec squares = facing.dot(facing) * along.dot(along)
  spec skew = along.dot(facing) * along.dot(facing)
  prove (across.dot(across) - (squares - skew)).abs() <= 1e-12
  prove (squares - 1.0).abs() <= 1e-12
  prove skew.abs() <= 1e-12
}

proof fn reverses_unit(direction: Spatial) {
  require is_unit(direction, 1e-14)
  claim is_unit(-direction, 2e-14)
}
