// A panel that has been checked and laid flat, and that remembers where it was in space.
import vectors { Vec3, vec2, vec3 }
import ./model { Panel }
import ./outline { Flat, Segment }

pub type Spatial = Vec3<F64>

// Surfaces that are within this many millimeters of each other count as touching.
pub const touch = 0.5

// The cosine of the most that `grain` may lean out of the panel, or `facing` away from square.
const least_alignment = 0.5

// A slab is seen from its good face. Its x runs along the grain, its y runs to the left of that,
// and both start at 0. Its depth runs from 0 at the good face to its thickness at the back.
pub data Slab {
  panel: read Panel,
  origin: Spatial,
  along: Spatial,
  across: Spatial,
  facing: Spatial,
  sides: List<Segment>,  // These run counterclockwise, whichever way the model has them.
  is_reversed: Bool,
}

pub fn spatial(triple: model.Triple) -> Spatial { vec3(triple[0], triple[1], triple[2]) }

// The direction of x comes from the grain alone. The outline has no say in it.
pub fn lay_flat(panel: Panel) -> Slab {
  var corners = corners_of(panel)
  normal = normal_of(corners) else panel.refuse(:no_area)
  if not is_flat(corners, normal) { panel.refuse(:not_flat) }

  lean = spatial(panel.facing).normalize_or_zero().dot(normal)
  if lean.abs() < least_alignment { panel.refuse(:unclear_facing) }
  is_reversed = lean < 0.0
  facing = if is_reversed { -normal } else { normal }
  if is_reversed { corners[1..].reverse() }

  grain = spatial(panel.grain).normalize_or_zero()
  grain_in_plane = grain - facing * grain.dot(facing)
  if grain_in_plane.length() < least_alignment { panel.refuse(:unclear_grain) }
  along = grain_in_plane / grain_in_plane.length()
  across = facing.cross(along)

  points =
    corners.map(corner => vec2((corner - corners[0]).dot(along), (corner - corners[0]).dot(across)))
  low = outline.bounds(points).low
  origin = corners[0] + along * low.x + across * low.y
  sides = List.filled_by(points.size, i => Segment {
    start: points[i] - low,
    end: points[(i + 1) % points.size] - low,
  })

  slab = Slab { panel, origin, along, across, facing, sides, is_reversed }
  slab.check_outline()
  slab
}

// Many programs close an outline by repeating its first corner.
fn corners_of(panel: Panel) -> List<Spatial> {
  var corners = panel.outline.map(corner => spatial(corner))
  if corners.size > 1 and corners.first() == corners.last() { _ = corners.pop() }
  corners
}

// The corners run counterclockwise around the result.
fn normal_of(corners: [Spatial]) -> Spatial? {
  var twice_area = vec3(0.0, 0.0, 0.0)
  for i in 2..corners.size {
    twice_area += (corners[i - 1] - corners[0]).cross(corners[i] - corners[0])
  }

  if twice_area.length() < outline.negligible { none } else { twice_area.normalize() }
}

fn is_flat(corners: [Spatial], normal: Spatial) -> Bool {
  var lowest = 0.0, highest = 0.0
  for corner in corners {
    height = (corner - corners[0]).dot(normal)
    lowest = min(lowest, height)
    highest = max(highest, height)
  }

  highest - lowest <= touch
}

fn Slab.check_outline(self) {
  for index, side in @sides {
    if side.length() < 10.0 * outline.negligible { @panel.refuse(:empty_edge(@edge_number(index))) }
  }

  if outline.meets_itself(@sides) { @panel.refuse(:crosses_itself) }
  if min(@size().x, @size().y) < 0.1 { @panel.refuse(:no_area) }
  for number in @panel.hull_edges + @panel.hidden_edges {
    if not (1 <= number <= @sides.size) { @panel.refuse(:no_such_edge(number)) }
  }
}

pub fn Slab.thickness(self) -> F64 { @panel.thickness }

pub fn Slab.point_in_space(self, point: Flat, depth: F64) -> Spatial {
  @origin + @direction_in_space(point) - @facing * depth
}

pub fn Slab.direction_in_space(self, direction: Flat) -> Spatial {
  @along * direction.x + @across * direction.y
}

// A direction's x, y and depth.
pub fn Slab.local(self, direction: Spatial) -> Spatial {
  vec3(direction.dot(@along), direction.dot(@across), -direction.dot(@facing))
}

// The length along the grain, and the width across it.
pub fn Slab.size(self) -> Flat { outline.bounds(@sides.map(side => side.start)).high }

// The model's number for one of `sides`. Edge 1 runs from its first corner to its second.
pub fn Slab.edge_number(self, index: Int) -> Int {
  if @is_reversed { @sides.size - index } else { index + 1 }
}

// The positions in `sides` of the model's edges 1, 2, 3 and so on.
pub fn Slab.sides_in_model_order(self) -> List<Size> {
  List.filled_by(@sides.size, at => if @is_reversed { @sides.size - 1 - at } else { at })
}
