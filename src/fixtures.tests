// Panels, ways to move them and models to put them in, for every module's tests.
import math { tau }
import random
import vectors { vec3 }
import ./model { Allowance, Cutout, GoodFaces, Material, Model, Panel, Sheet, Triple }
import ./outline { Bounds, Flat }
import ./slab { Slab, Spatial, spatial }

pub type Materials = List<(Text, Material)>

// What every panel here is made of.
pub fn teak(good_faces: GoodFaces = 1, trim: Allowance = 3.0, sheet: Sheet? = none) -> Materials {
  [("teak", Material { good_faces, trim, sheet })]
}

pub fn model_of(panels: [Panel], materials: Materials = teak()) -> Model {
  Model { materials: Map.of_pairs(materials), panels }
}

pub fn triple(point: Spatial) -> Triple { [point.x, point.y, point.z] }

// A panel that's given as a model gives one.
pub fn modeled(id: Str, thickness: F64, facing: Triple, grain: Triple, outline: [Triple]) -> Panel {
  Panel { id, material: "teak", thickness, outline, facing, grain }
}

// An 18 mm panel that lies good face up at a height of 0, with its grain along x.
pub fn level(id: Str, corners: [(F64, F64)]) -> Panel {
  modeled(id, 18.0, [0, 0, 1], [1, 0, 0], corners.map(((x, y)) => triple(vec3(x, y, 0.0))))
}

pub fn rectangle(id: Str, length: F64, width: F64) -> Panel {
  level(id, [(0.0, 0.0), (length, 0.0), (length, width), (0.0, width)])
}

// It fills x from 0 to 600, y from 0 to 300 and z from -18 to 0. Its edge 2 is at x = 600.
pub const shelf: Panel = rectangle("shelf", 600.0, 300.0)

// The corners of a rectangle that runs between two xs and two ys.
pub fn box(x: (F64, F64), y: (F64, F64)) -> List<(F64, F64)> {
  [(x.0, y.0), (x.1, y.0), (x.1, y.1), (x.0, y.1)]
}

// The corners of a lopsided star around (0, 0), which are between two distances from there.
pub fn any_star(edit rng: random.Rng, count: Size, near: F64, far: F64) -> List<(F64, F64)> {
  List.filled_by(count, at => {
    angle = tau * (F64(at) + 0.8 * rng.float()) / F64(count)
    radius = near + (far - near) * rng.float()
    (radius * angle.cos(), radius * angle.sin())
  })
}

pub fn with_cutout(panel: Panel, outline: [Triple], hidden: Bool = false) -> Panel {
  Panel { ..panel, cutouts: panel.cutouts + [Cutout { outline, hidden }] }
}

// Adds a cutout to a panel that's level, at a height of 0.
pub fn pierced(panel: Panel, corners: [(F64, F64)], hidden: Bool = false) -> Panel {
  with_cutout(panel, level("cutout", corners).outline, hidden)
}

fn with_corners(panel: Panel, change: fn(Spatial) -> Spatial) -> Panel {
  Panel {
    ..panel,
    outline: panel.outline.map(corner => triple(change(spatial(corner)))),
    cutouts: panel.cutouts.map(cutout => Cutout {
      ..cutout,
      outline: cutout.outline.map(corner => triple(change(spatial(corner)))),
    }),
  }
}

fn transformed(panel: Panel, change: fn(Spatial) -> Spatial) -> Panel {
  Panel {
    ..with_corners(panel, change),
    facing: triple(change(spatial(panel.facing))),
    grain: triple(change(spatial(panel.grain))),
  }
}

pub fn moved(panel: Panel, by: Spatial) -> Panel { with_corners(panel, corner => corner + by) }

// Far enough apart that none hides another's edges.
pub fn stacked(panels: [Panel]) -> List<Panel> {
  List.filled_by(panels.size, at => moved(panels[at], vec3(0.0, 0.0, 100.0 * F64(at))))
}

// Turns a panel about the origin, counterclockwise as seen from the tip of a unit axis.
pub fn turned(panel: Panel, axis: Spatial, degrees: F64) -> Panel {
  (cos, sin) = (degrees.to_radians().cos(), degrees.to_radians().sin())
  transformed(panel, v => v * cos + axis.cross(v) * sin + axis * (axis.dot(v) * (1.0 - cos)))
}

// Anywhere in a boat, at any angle.
pub data Placement { roll: u8, pitch: u8, yaw: u8, x: i16, y: i16, z: i16 }

// Rounds the corners to 0.01 mm, as a program that exports a model might.
pub fn Placement.of(self, panel: Panel) -> Panel {
  rolled = turned(panel, vec3(1.0, 0.0, 0.0), F64(@roll) * 1.5)
  pitched = turned(rolled, vec3(0.0, 1.0, 0.0), F64(@pitch) * 1.5)
  yawed = turned(pitched, vec3(0.0, 0.0, 1.0), F64(@yaw) * 1.5)
  placed = moved(yawed, vec3(F64(@x), F64(@y), F64(@z)))
  with_corners(placed, corner => corner.map(n => (n * 100.0).round() / 100.0))
}

// A panel that fills a box along the axes. Its good face is the one at the high end of `thin`.
pub fn block(id: Str, low: Spatial, high: Spatial, thin: vectors.Axis) -> Panel {
  axes = [vec3(1.0, 0.0, 0.0), vec3(0.0, 1.0, 0.0), vec3(0.0, 0.0, 1.0)]
  (along, across, facing) = (axes[(thin + 1) % 3], axes[(thin + 2) % 3], axes[thin])
  (length, width) = (along * (high - low), across * (high - low))
  start = low + facing * (high - low)
  corners = [start, start + length, start + length + width, start + width]
  Panel {
    id,
    material: "teak",
    thickness: facing.dot(high - low),
    outline: corners.map(corner => triple(corner)),
    facing: triple(facing),
    grain: triple(along),
  }
}

// A wall whose back passes through (x, 0, crossing), and that runs between two ys. At a positive
// angle, its foot swings away from the shelf. It's 600 mm from foot to top, unless it's given the
// heights of those.
pub fn leaning(
  degrees: F64,
  id: Str = "wall",
  x: F64 = 600.0,
  ys: (F64, F64) = (0.0, 300.0),
  crossing: F64 = 0.0,
  heights: (F64, F64)? = none,
  thickness: F64 = 12.0,
) -> Panel {
  cos = degrees.to_radians().cos()
  (foot, top) = heights.map(((low, high)) => ((low - crossing) / cos, (high - crossing) / cos))
    else (-300.0, 300.0)
  upright = block(id, vec3(0.0, ys.0, foot), vec3(thickness, ys.1, top), 0)
  moved(turned(upright, vec3(0.0, 1.0, 0.0), -degrees), vec3(x, 0.0, crossing))
}

// The same wood, described by its other face.
pub fn from_behind(panel: Panel) -> Panel {
  facing = spatial(panel.facing)
  Panel { ..moved(panel, -facing * panel.thickness), facing: triple(-facing) }
}

// The panel's reflection in a plane through the origin.
pub fn mirrored(panel: Panel, axis: Spatial) -> Panel {
  transformed(panel, v => v - axis * (2.0 * axis.dot(v)))
}

// How far a point is from the nearest of a slab's wood, taking its edges as square.
pub fn distance_to(wood: Slab, point: Spatial) -> F64 {
  local = wood.local(point - wood.origin)
  var to_outline = F64.infinity(), is_inside = false
  for side in wood.sides {
    (offset, run) = (local.xy() - side.start, side.end - side.start)
    share = (offset.dot(run) / run.dot(run)).clamp(0.0, 1.0)
    to_outline = min(to_outline, (offset - run * share).length())
    is_level = (side.start.y > local.y) != (side.end.y > local.y)
    if is_level and offset.x < run.x * offset.y / run.y { is_inside = not is_inside }
  }

  to_faces = max(max(-local.z, local.z - wood.thickness()), 0.0)
  vec3(if is_inside { 0.0 } else { to_outline }, to_faces, 0.0).length()
}

// The same for the nearest point in the thickness of another slab, below `point` on its good face.
// The result may be up to 0.05 mm too large.
pub fn distance_through(wood: Slab, own: Slab, point: Flat) -> F64 {
  var nearest = F64.infinity(), depth = 0.0
  loop {
    distance = distance_to(wood, own.point_in_space(point, min(depth, own.thickness())))
    nearest = min(nearest, distance)
    if depth >= own.thickness() or nearest == 0.0 { return nearest }

    // A step can't bring the wood closer by more than its own length.
    depth += max(distance - nearest, 0.1)
  }
}

// What's left of a convex outline after one straight cut, `offset` outside the line of a side.
pub fn cut_along(corners: [Flat], start: Flat, end: Flat, offset: F64) -> List<Flat> {
  direction = (end - start).normalize_or_zero()
  var kept = List<Flat>()
  for at, corner in corners {
    next = corners[(at + 1) % corners.size]
    here = (corner - start).cross(direction) - offset
    there = (next - start).cross(direction) - offset
    if here <= 0.0 { kept.push(corner) }
    if (here <= 0.0) != (there <= 0.0) { kept.push(corner.mix(next, here / (here - there))) }
  }

  kept
}

pub fn is_near(a: Bounds, b: Bounds, tolerance: F64) -> Bool {
  max((a.low - b.low).max_abs_component(), (a.high - b.high).max_abs_component()) <= tolerance
}
