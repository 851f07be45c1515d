// A panel that has been checked and laid flat, and that remembers where it was in space.
part proofs/slab

import vectors { Vec3, vec2, vec3 }
import ./model { BadPanel, Panel }
import ./outline { Flat, Segment, is_in_range }

pub type Spatial = Vec3<F64>

// Surfaces that are within this many millimeters of each other count as touching.
pub const touch = 0.5

// The sine of half a degree. Things that are closer than that to parallel lie the same way.
pub const most_bend = 0.0087

// The cosine of the most that `grain` may lean out of the panel, or `facing` away from square.
const least_alignment = 0.5

// A slab is seen from its good face. Its x runs along the grain, its y runs to the left of that,
// and both start at 0. Its depth runs from 0 at the good face to its thickness at the back.
pub data Slab {
  panel: read Panel,
  origin: Spatial,
  along: Spatial,
  across: Spatial,
  facing: Spatial,
  sides: List<Segment>,  // Each has the wood on its left, whichever way the model has it.
  outline: Ring,         // These sides come first, and run counterclockwise.
  cutouts: List<Ring>,   // These follow in the model's order, and run clockwise.
}

// The positions in a slab's `sides` of one closed run of them. It's reversed if the model has it
// running the other way.
pub data Ring { from: Size, to: Size, is_reversed: Bool }

// The position that's this many sides on from another, or back from it if that's negative.
pub fn Ring.around(self, index: Size, steps: Int) -> Size {
  @from + (index - @from + steps).floor_mod(@to - @from)
}

pub fn spatial(triple: model.Triple) -> Spatial { vec3(triple[0], triple[1], triple[2]) }

pub fn lay_flat(panel: Panel) -> Slab {
  claim if succeeds { identical(result.panel, panel) and result.follows_grain() }
  claim if succeeds {
    result.is_good_face_up() and result.has_outline_of_panel() and result.is_sound()
  }

  claim if succeeds { result.has_cutouts_of_panel() }

  var slab = lay_outline_flat(panel)
  for at, cutout in panel.cutouts {
    invariant slab.has_outline_of_panel() and slab.is_sound() and slab.cutouts.size == at

    (sides, is_reversed) = slab.lay_cutout_flat(cutout.outline) catch BadPanel(e) {
      panel.refuse_cutout(at, e.problem)
    }

    slab.add_cutout(sides, is_reversed)
  }

  slab.check_marks()
  slab
}

// The direction of x comes from the grain alone. The outline has no say in it.
fn lay_outline_flat(panel: Panel) -> Slab {
  claim if succeeds { identical(result.panel, panel) and result.follows_grain() }
  claim if succeeds {
    result.is_good_face_up() and result.has_outline_of_panel() and result.is_sound()
  }

  claim if succeeds { result.cutouts.size == 0 and result.starts_near_origin() }

  var corners = corners_of(panel.outline)
  normal = normal_of(corners) else panel.refuse(:no_area)
  if not is_flat(corners, normal) { panel.refuse(:not_flat) }

  lean = (direction_of(panel.facing) else panel.refuse(:unclear_facing)).dot(normal)
  if lean.abs() < least_alignment { panel.refuse(:unclear_facing) }
  is_reversed = lean < 0.0
  facing = if is_reversed { -normal } else { normal }
  prove every corner in corners { is_level(corner - corners[0], facing) } by {
    is_level_from_behind(corner, corners[0], normal)
  }

  if is_reversed { corners[1..].reverse() }

  proof reverses_unit(normal)
  grain = direction_of(panel.grain) else panel.refuse(:unclear_grain)
  along = grain_axis(grain, facing) else panel.refuse(:unclear_grain)
  across = facing.cross(along)
  proof completes_axes(along, facing)

  (origin, sides) = projected(corners, along, across)
  around = Ring { from: 0, to: sides.size, is_reversed }
  check_sides(sides, around, panel)
  slab = Slab { panel, origin, along, across, facing, sides, outline: around, cutouts: [] }
  spec count = corners.size
  prove every at in 0..count {
    identical(
      corners[at],
      position(panel.outline[if is_reversed and at > 0 { count - at } else { at }]),
    )
  }

  prove every corner in corners { is_level(corner - corners[0], facing) }
  slab
}

// Returns a cutout's sides, and whether the model has them running the other way.
fn Slab.lay_cutout_flat(self, drawn: [model.Triple]) -> (List<Segment>, Bool) {
  proved require @follows_grain(), @starts_near_origin(), @panel.outline.size > 0
  claim if succeeds { @are_sides_of(result.0, result.1, drawn) }
  claim if succeeds {
    result.0.size >= 3 and every side in result.0 { side.is_sound() }
  }

  var corners = corners_of(drawn)
  normal = normal_of(corners) else @panel.refuse(:no_area)
  first = spatial(@panel.outline[0])
  if not corners.all(corner => (corner - first).dot(@facing).abs() <= touch + outline.negligible) {
    @panel.refuse(:off_face)
  }

  if not is_flat(corners, normal) { @panel.refuse(:not_flat) }
  if normal.dot(@facing).abs() < least_alignment { @panel.refuse(:unclear_facing) }
  is_reversed = normal.dot(@facing) > 0.0
  if is_reversed { corners[1..].reverse() }

  sides = projected_beside(first, @sides[0].start, corners, @along, @across)
  check_sides(sides, Ring { from: @sides.size, to: @sides.size + sides.size, is_reversed }, @panel)
  spec count = corners.size
  prove every at in 0..count {
    identical(corners[at], position(drawn[if is_reversed and at > 0 { count - at } else { at }]))
  }

  prove every corner in corners { is_level(corner - first, @facing) }
  (sides, is_reversed)
}

fn Slab.add_cutout(edit self, sides: [Segment], is_reversed: Bool) {
  proved require @is_sound(), @has_outline_of_panel(), @has_cutouts_so_far()
  proved require @cutouts.size < @panel.cutouts.size
  proved require @are_sides_of(sides, is_reversed, @panel.cutouts[@cutouts.size].outline)
  proved require sides.size >= 3, every side in sides { side.is_sound() }
  claim identical(self, Slab { ..old self, sides: @sides, cutouts: @cutouts })
  claim @cutouts.size == (old @cutouts).size + 1 and identical(@sides[0], (old @sides)[0])
  claim @is_sound() and @has_outline_of_panel() and @has_cutouts_so_far()

  @cutouts.push(Ring { from: @sides.size, to: @sides.size + sides.size, is_reversed })
  @sides.extend(sides)
}

// The outline in these axes, and the point in space that they start from.
fn projected(corners: [Spatial], along: Spatial, across: Spatial) -> (Spatial, List<Segment>) {
  proved require corners.size > 0, every corner in corners { is_within(corner, 1e6) }
  proved require is_within(along, 1.001), is_within(across, 1.001)
  claim result.1.size == corners.size and is_closed(result.1)
  claim result.1[0].start.x.abs() <= 8e6 and result.1[0].start.y.abs() <= 8e6
  claim every at, side in result.1 {
    is_in_range(side.start)
      and is_in_range(side.end)
      and is_seen_as(corners[at] - corners[0], side.start - result.1[0].start, along, across)
  }

  points =
    corners.map(corner => vec2((corner - corners[0]).dot(along), (corner - corners[0]).dot(across)))
  prove every point in points { point.x.abs() <= 7e6 and point.y.abs() <= 7e6 }
  low = outline.bounds(points).low
  sides = List.filled_by(points.size, i => Segment {
    start: points[i] - low,
    end: points[(i + 1) % points.size] - low,
  })

  prove every at, corner in corners {
    is_in_range(points[at] - low)
      and is_seen_as(corner - corners[0], (points[at] - low) - (points[0] - low), along, across)
  } by {
    shift_keeps_steps(corner, corners[0], low, along, across)
  }

  proof first_is_near_origin(corners[0], low, along, across)
  (corners[0] + along * low.x + across * low.y, sides)
}

// A cutout in the same axes, given the outline's first corner in space and where that was laid.
fn projected_beside(
  first: Spatial,
  laid: Flat,
  corners: [Spatial],
  along: Spatial,
  across: Spatial,
) -> List<Segment> {
  proved require is_within(first, 1e6), every corner in corners { is_within(corner, 1e6) }
  proved require laid.x.abs() <= 8e6, laid.y.abs() <= 8e6
  proved require is_within(along, 1.001), is_within(across, 1.001)
  claim result.size == corners.size and is_closed(result)
  claim every at, side in result {
    is_in_range(side.start)
      and is_in_range(side.end)
      and is_seen_as(corners[at] - first, side.start - laid, along, across)
  }

  points =
    corners.map(corner => vec2((corner - first).dot(along), (corner - first).dot(across)) + laid)
  prove every at, corner in corners {
    is_in_range(points[at]) and is_seen_as(corner - first, points[at] - laid, along, across)
  } by {
    offset_keeps_steps(corner, first, laid, along, across)
  }

  outline.sides_through(points)
}

// Returns none for a vector that's too short to point anywhere, since its square could underflow.
fn direction_of(triple: model.Triple) -> Spatial? {
  claim if result is some(direction) {
    is_within(direction, 2.0) and identical(direction, heading(triple))
  }

  vector = spatial(triple)
  if vector.length() < 1e-20 { none } else { vector / vector.length() }
}

// The grain's direction within the face. Returns none if it leans too far out of that.
fn grain_axis(grain: Spatial, facing: Spatial) -> Spatial? {
  proved require is_within(grain, 2.0), is_unit(facing, 2e-14)
  claim if result is some(along) { is_unit(along, 1e-14) and along.dot(facing).abs() <= 1e-12 }
  claim if result is some(along) { runs_with(grain, along, facing.cross(along)) }

  in_plane = grain - facing * grain.dot(facing)
  if in_plane.length() < least_alignment { none } else { in_plane / in_plane.length() }
}

// Many programs close an outline by repeating its first corner.
fn corners_of(drawn: [model.Triple]) -> List<Spatial> {
  claim every corner in result { is_within(corner, 1e6) }
  claim is_corner_count(drawn, result.size)
  claim every at, corner in result { identical(corner, position(drawn[at])) }

  var corners = drawn.map(corner => spatial(corner))
  if corners.size > 1 and corners.first() == corners.last() { _ = corners.pop() }
  corners
}

// The corners run counterclockwise around the result.
fn normal_of(corners: [Spatial]) -> Spatial? {
  proved require every corner in corners { is_within(corner, 1e6) }
  claim if result is some(normal) { corners.size >= 3 and is_unit(normal, 1e-14) }

  var twice_area = vec3(0.0, 0.0, 0.0)
  for i in 2..corners.size {
    invariant is_within(twice_area, F64(i) * 2e13)
    invariant if corners.size < 3 { is_within(twice_area, 0.0) }

    twice_area += (corners[i - 1] - corners[0]).cross(corners[i] - corners[0])
  }

  prove is_within(twice_area, 1e28)
  if twice_area.length() < outline.negligible { none } else { twice_area / twice_area.length() }
}

fn is_flat(corners: [Spatial], normal: Spatial) -> Bool {
  proved require is_within(normal, 1.001), every corner in corners { is_within(corner, 1e6) }
  claim if result {
    every corner in corners { (corner - corners[0]).dot(normal).abs() <= 0.501 }
  }

  var lowest = 0.0, highest = 0.0
  for at, corner in corners {
    invariant -1e7 <= lowest <= 0.0 <= highest <= 1e7
    invariant every done in corners[..at] { lowest <= (done - corners[0]).dot(normal) <= highest }

    height = (corner - corners[0]).dot(normal)
    lowest = min(lowest, height)
    highest = max(highest, height)
  }

  highest - lowest <= touch
}

fn check_sides(sides: [Segment], ring: Ring, panel: Panel) {
  claim if succeeds {
    every side in sides { not side.length() < 0.001 }
  }

  for at, side in sides {
    if side.length() < 10.0 * outline.negligible {
      panel.refuse(:empty_edge(ring.edge_number(ring.from + at)))
    }
  }

  if outline.meets_itself(sides) { panel.refuse(:crosses_itself) }
  size = outline.bounds_of(sides).size()
  if min(size.x, size.y) < 0.1 { panel.refuse(:no_area) }
}

fn Slab.check_marks(self) {
  for number in @panel.hull_edges + @panel.hidden_edges {
    if not (1 <= number <= @sides.size) { @panel.refuse(:no_such_edge(number)) }
  }

  for number in @panel.hull_edges {
    if @cutout_with(number - 1) is some(at) { @panel.refuse_cutout(at, :cutout_on_hull(number)) }
  }
}

pub fn Slab.thickness(self) -> F64 { @panel.thickness }

pub fn Slab.is_parallel_to(self, other: Slab) -> Bool {
  @facing.cross(other.facing).length() < most_bend
}

pub fn Slab.point_in_space(self, point: Flat, depth: F64) -> Spatial {
  @origin + @direction_in_space(point) - @facing * depth
}

pub fn Slab.direction_in_space(self, direction: Flat) -> Spatial {
  @along * direction.x + @across * direction.y
}

// A direction's x, y and depth.
pub fn Slab.local(self, direction: Spatial) -> Spatial {
  vec3(direction.dot(@along), direction.dot(@across), -direction.dot(@facing))
}

// The length along the grain, and the width across it.
pub fn Slab.size(self) -> Flat { outline.bounds_of(@sides_of(@outline)).high }

pub fn Slab.sides_of(self, ring: Ring) -> [Segment] { @sides[ring.from..ring.to] }

// The position of the cutout that has one of `sides`, or none if the outline has it.
fn Slab.cutout_with(self, index: Size) -> Size? {
  claim if index < @outline.to { result is none }
  claim if @has_rings_in_order() {
    every at, ring in @cutouts {
      if ring.from <= index < ring.to { result == at }
    }
  }

  if index < @outline.to { none } else { @cutouts.partition_point(ring => ring.to <= index) }
}

fn Slab.ring_with(self, index: Size) -> Ring {
  if @cutout_with(index) is some(at) { @cutouts[at] } else { @outline }
}

// Whether the model has one of `sides` running the other way.
pub fn Slab.is_reversed(self, index: Size) -> Bool { @ring_with(index).is_reversed }

// The model's number for one of `sides`. Edge 1 runs from its first corner to its second.
pub fn Slab.edge_number(self, index: Size) -> Int { @ring_with(index).edge_number(index) }

fn Ring.edge_number(self, index: Size) -> Int {
  if @is_reversed { @from + @to - index } else { index + 1 }
}

pub fn Slab.is_on_hull(self, index: Size) -> Bool { @panel.hull_edges.has(@edge_number(index)) }

pub fn Slab.is_marked_hidden(self, index: Size) -> Bool {
  @panel.hidden_edges.has(@edge_number(index))
    or (@cutout_with(index) is some(at) and @panel.cutouts[at].hidden)
}

// The positions in `sides` of the model's edges 1, 2, 3 and so on.
pub fn Slab.sides_in_model_order(self) -> List<Size> {
  @outline.in_model_order() + @cutouts.flat_map(ring => ring.in_model_order())
}

fn Ring.in_model_order(self) -> List<Size> {
  List.filled_by(@to - @from, at => if @is_reversed { @to - 1 - at } else { @from + at })
}

// The rest of this file says what laying flat has to mean. Its tolerances are for rounding alone.

// The slab's axes are square to each other and don't stretch it, and x runs with the panel's grain.
pub spec fn Slab.follows_grain(self) -> Bool {
  are_axes(@along, @across, @facing) and runs_with(heading(@panel.grain), @along, @across)
}

// None of the grain runs across, and it points forward along.
spec fn runs_with(grain: Spatial, along: Spatial, across: Spatial) -> Bool {
  across.dot(grain).abs() <= 1e-9 and along.dot(grain) >= 0.49
}

pub spec fn Slab.is_good_face_up(self) -> Bool { heading(@panel.facing).dot(@facing) >= 0.49 }

// Each of the panel's corners is in the slab's face, and starts a side at the same place there.
pub spec fn Slab.has_outline_of_panel(self) -> Bool {
  @outline.from == 0 and @has_corners(@outline, @panel.outline)
}

// The same goes for each of its cutouts.
pub spec fn Slab.has_cutouts_of_panel(self) -> Bool {
  @cutouts.size == @panel.cutouts.size and @has_cutouts_so_far()
}

spec fn Slab.has_cutouts_so_far(self) -> Bool {
  @cutouts.size <= @panel.cutouts.size
    and every at, ring in @cutouts { @has_corners(ring, @panel.cutouts[at].outline) }
}

spec fn Slab.has_corners(self, ring: Ring, corners: [model.Triple]) -> Bool {
  ring.from <= ring.to <= @sides.size
    and @are_sides_of(@sides[ring.from..ring.to], ring.is_reversed, corners)
}

spec fn Slab.are_sides_of(
  self,
  sides: [Segment],
  is_reversed: Bool,
  corners: [model.Triple],
) -> Bool {
  count = sides.size
  @sides.size > 0
    and @panel.outline.size > 0
    and is_corner_count(corners, count)
    and is_closed(sides)
    and every at, side in sides {
      corner = corners[if is_reversed and at > 0 { count - at } else { at }]
      step = position(corner) - position(@panel.outline[0])
      is_level(step, @facing) and is_seen_as(step, side.start - @sides[0].start, @along, @across)
    }
}

pub spec fn Slab.is_sound(self) -> Bool {
  @has_rings_in_order() and every side in @sides { side.is_sound() }
}

// Each ring has three sides or more, and starts where the one before ends. No side is left over.
pub spec fn Slab.has_rings_in_order(self) -> Bool {
  @outline.from == 0
    and 3 <= @outline.to <= @sides.size
    and @sides.size == @start_of_cutout(@cutouts.size)
    and every at, ring in @cutouts {
      ring.from == @start_of_cutout(at)
        and @outline.to <= ring.from
        and ring.from + 3 <= ring.to <= @sides.size
        and every earlier in 0..at { @cutouts[earlier].to <= ring.from }
    }
}

spec fn Slab.start_of_cutout(self, at: Int) -> Int {
  if 0 < at <= @cutouts.size { @cutouts[at - 1].to } else { @outline.to }
}

spec fn Slab.starts_near_origin(self) -> Bool {
  @sides.size > 0 and @sides[0].start.x.abs() <= 8e6 and @sides[0].start.y.abs() <= 8e6
}

// No corner is left out, unless it's the last and repeats the first.
spec fn is_corner_count(corners: [model.Triple], count: Int) -> Bool {
  count == corners.size
    or (count > 0
      and count == corners.size - 1
      and position(corners[0]) == position(corners[count]))
}

spec fn is_closed(sides: [Segment]) -> Bool {
  every at, side in sides {
    identical(side.end, sides[if at + 1 == sides.size { 0 } else { at + 1 }].start)
  }
}

// Whether a step in space is this step on the flat.
spec fn is_seen_as(step: Spatial, flat: Flat, along: Spatial, across: Spatial) -> Bool {
  opaque

  (flat.x - step.dot(along)).abs() <= 1e-6 and (flat.y - step.dot(across)).abs() <= 1e-6
}

spec fn is_level(step: Spatial, facing: Spatial) -> Bool {
  opaque

  step.dot(facing).abs() <= 0.51
}

spec fn position(triple: model.Triple) -> Spatial { vec3(triple[0], triple[1], triple[2]) }

spec fn heading(triple: model.Triple) -> Spatial { position(triple) / position(triple).length() }

spec fn are_axes(along: Spatial, across: Spatial, facing: Spatial) -> Bool {
  is_unit(along, 1e-9)
    and is_unit(across, 1e-9)
    and is_unit(facing, 1e-9)
    and along.dot(facing).abs() <= 1e-9
    and across.dot(facing).abs() <= 1e-9
    and across.dot(along).abs() <= 1e-9
    and identical(across, facing.cross(along))
}

spec fn is_unit(direction: Spatial, tolerance: F64) -> Bool {
  is_within(direction, 1.001) and (direction.dot(direction) - 1.0).abs() <= tolerance
}

spec fn is_within(point: Spatial, limit: F64) -> Bool {
  point.x.abs() <= limit and point.y.abs() <= limit and point.z.abs() <= limit
}
