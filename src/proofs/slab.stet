// Lemmas about the rounding in laying a panel flat.
part of slab

proof fn completes_axes(along: Spatial, facing: Spatial) {
  require is_unit(along, 1e-14), is_unit(facing, 2e-14), along.dot(facing).abs() <= 1e-12
  claim are_axes(along, facing.cross(along), facing)

  // This is Lagrange's identity.
  spec across = facing.cross(along)
  spec squares = facing.dot(facing) * along.dot(along)
  spec skew = along.dot(facing) * along.dot(facing)
  prove (across.dot(across) - (squares - skew)).abs() <= 1e-12
  prove (squares - 1.0).abs() <= 1e-12
  prove skew.abs() <= 1e-12
}

proof fn reverses_unit(direction: Spatial) {
  require is_unit(direction, 1e-14)
  claim is_unit(-direction, 2e-14)
}

proof fn is_level_from_behind(corner: Spatial, first: Spatial, normal: Spatial) {
  require is_within(corner, 1e6), is_within(first, 1e6), is_within(normal, 1.001)
  require (corner - first).dot(normal).abs() <= 0.501
  claim is_level(corner - first, normal) and is_level(corner - first, -normal)
}

proof fn shift_keeps_steps(
  corner: Spatial,
  first: Spatial,
  low: Flat,
  along: Spatial,
  across: Spatial,
) {
  require is_within(corner, 1e6), is_within(first, 1e6), low.x.abs() <= 7e6, low.y.abs() <= 7e6
  require is_within(along, 1.001), is_within(across, 1.001)

  spec point = vec2((corner - first).dot(along), (corner - first).dot(across)) - low
  spec start = vec2((first - first).dot(along), (first - first).dot(across)) - low
  claim is_in_range(point) and is_seen_as(corner - first, point - start, along, across)
}

proof fn first_is_near_origin(first: Spatial, low: Flat, along: Spatial, across: Spatial) {
  require is_within(first, 1e6), low.x.abs() <= 7e6, low.y.abs() <= 7e6
  require is_within(along, 1.001), is_within(across, 1.001)

  spec start = vec2((first - first).dot(along), (first - first).dot(across)) - low
  claim start.x.abs() <= 8e6 and start.y.abs() <= 8e6
}

proof fn offset_keeps_steps(
  corner: Spatial,
  first: Spatial,
  laid: Flat,
  along: Spatial,
  across: Spatial,
) {
  require is_within(corner, 1e6), is_within(first, 1e6), laid.x.abs() <= 8e6, laid.y.abs() <= 8e6
  require is_within(along, 1.001), is_within(across, 1.001)

  spec point = vec2((corner - first).dot(along), (corner - first).dot(across)) + laid
  claim is_in_range(point) and is_seen_as(corner - first, point - laid, along, across)
}
