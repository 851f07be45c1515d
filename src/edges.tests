import math { tau }
import random
import vectors { vec2, vec3 }
import ./fixtures { Placement, block, box, level, moved, pierced, rectangle, shelf, triple, turned }
import ./outline { Flat, Segment }
import ./slab { Spatial }

// The finishes of the first panel's edges, by their numbers in the model.
fn finishes(panels: [Panel]) -> List<Finish> {
  slabs = panels.map(panel => slab.lay_flat(panel))
  found = survey(slabs)[0].map(treatment => treatment.finish)
  if slabs[0].outline.is_reversed { found.reversed() } else { found }
}

fn upright(x: F64, y: (F64, F64), z: (F64, F64)) -> Panel {
  block("upright", vec3(x, y.0, z.0), vec3(x + 18.0, y.1, z.1), 0)
}

fn full_upright(x: F64) -> Panel { upright(x, (0.0, 300.0), (-200.0, 200.0)) }

fn end_against(others: [Panel]) -> Finish { finishes([shelf] + others)[1] }

test "a shelf between two sides and a back shows only its front" (placement: Placement) {
  back = block("back", vec3(-18.0, 300.0, -200.0), vec3(618.0, 306.0, 200.0), 1)
  panels = [shelf, full_upright(-18.0), full_upright(600.0), back]
  expect finishes(panels.map(panel => placement.of(panel))) == [:shown, :hidden, :hidden, :hidden]
}

test "a hairline gap hides an edge, a wider one doesn't, and a groove does" {
  expect end_against([full_upright(600.5)]) == :hidden
  expect end_against([full_upright(600.6)]) == :shown
  expect end_against([full_upright(594.0)]) == :hidden
}

test "an edge shows if any of its length or thickness does" {
  front_half = upright(600.0, (0.0, 150.0), (-200.0, 200.0))
  back_half = upright(600.0, (150.0, 300.0), (-200.0, 200.0))
  lower_half = upright(600.0, (0.0, 300.0), (-200.0, -9.0))
  upper_half = upright(600.0, (0.0, 300.0), (-9.0, 200.0))
  for half in [front_half, back_half, lower_half, upper_half] {
    expect end_against([half]) == :shown
  }

  expect end_against([front_half, back_half]) == :hidden
  expect end_against([lower_half, upper_half]) == :hidden
  expect end_against([front_half, moved(back_half, vec3(0.0, 2.0, 0.0))]) == :shown
}

test "a seam along the middle of an edge doesn't make it show" {
  below = upright(600.0, (0.0, 300.0), (-200.0, -9.1))
  above = upright(600.0, (0.0, 300.0), (-8.9, 200.0))
  expect end_against([below, above]) == :hidden
}

test "a millimeter that's left uncovered makes an edge show" {
  expect end_against([upright(600.0, each((1.0, 300.0), (0.0, 299.0)), (-200.0, 200.0))]) == :shown
  expect end_against([upright(600.0, (0.0, 300.0), each((-17.0, 200.0), (-200.0, -1.0)))]) == :shown

  below = upright(600.0, (0.0, 300.0), (-200.0, -9.5))
  above = upright(600.0, (0.0, 300.0), (-8.5, 200.0))
  expect end_against([below, above]) == :shown
}

test "an edge shows through a notch in its neighbor" {
  notched = level("notched", [
    (600.0, 0.0),
    (900.0, 0.0),
    (900.0, 300.0),
    (600.0, 300.0),
    (600.0, 200.0),
    (700.0, 200.0),
    (700.0, 100.0),
    (600.0, 100.0),
  ])
  expect end_against([notched]) == :shown
  expect end_against([moved(shelf, vec3(600.0, 0.0, 0.0))]) == :hidden
}

test "a panel that lies on another hides none of its edges" {
  expect finishes([shelf, moved(rectangle("top", 800.0, 500.0), vec3(-100.0, -100.0, 18.0))])
    == [:shown, :shown, :shown, :shown]
}

test "a door hides nothing, and its own edges show" {
  expect end_against([Panel { ..full_upright(600.0), opens: true }]) == :shown
  expect finishes([Panel { ..shelf, opens: true }, full_upright(600.0)])[1] == :shown
}

test "marked edges keep their marks, whichever way the outline runs" {
  marked = Panel {
    ..shelf,
    facing: [0.0, 0.0, each(1.0, -1.0)],
    hull_edges: [2],
    hidden_edges: [1, 2],
  }

  expect finishes([marked, full_upright(600.0)]) == [:hidden, :hull, :shown, :shown]
}

// The model is a grid of 6 mm cells. A square edge is hidden if every cell next to it is full.
test "blocks on a grid hide what counting cells says" (seed: u32, placement: Placement) {
  var rng = random.new(seed), full = Set<(Int, Int, Int)>()
  var panels: List<Panel> = [block("first", vec3(0.0, 0.0, 0.0), vec3(24.0, 18.0, 12.0), 2)]
  for _ in 0..rng.below(14) {
    (x, y, z) = (rng.below(8) - 3, rng.below(7) - 3, rng.below(4) - 2)
    (dx, dy, dz) = (1 + rng.below(7), 1 + rng.below(7), 1 + rng.below(4))
    low = vec3(F64(x), F64(y), F64(z)) * 6.0
    panels.push(block("other", low, low + vec3(F64(dx), F64(dy), F64(dz)) * 6.0, rng.below(3)))
    for cell in 0..dx * dy * dz {
      full.add((x + cell % dx, y + cell / dx % dy, z + cell / dx / dy))
    }
  }

  next_to_edges: List<List<(Int, Int)>> = [
    [(0, -1), (1, -1), (2, -1), (3, -1)],
    [(4, 0), (4, 1), (4, 2)],
    [(0, 3), (1, 3), (2, 3), (3, 3)],
    [(-1, 0), (-1, 1), (-1, 2)],
  ]
  expected = next_to_edges.map(cells => {
    is_hidden = cells.all(((x, y)) => full.has((x, y, 0)) and full.has((x, y, 1)))
    if is_hidden { Finish.hidden } else { Finish.shown }
  })

  placed = panels.map(panel => placement.of(panel))
  slabs = placed.map(panel => slab.lay_flat(panel))
  neighbors = proximity.neighbors_of(slabs)
  uncut = slabs.map(each => faces.of(each, List.filled(4, List<Bevel>())))
  square = Assembly { slabs, neighbors, faces: uncut }
  expect List.filled_by(4, index => square.finish_of(0, index)) == expected

  // Blocks that overlap at a corner are mitered, and that's the only bevel that a grid can have.
  for treatment in survey(slabs)[0] {
    for bevel in treatment.bevels {
      expect bevel.joint == :miter and bevel.angle(slabs[0]).abs().round() == 45.0
    }
  }
}

test "a half-millimeter veneer hides an edge, and isn't mitered to it" {
  veneer = block("veneer", vec3(600.0, 0.0, -200.0), vec3(600.5, 300.0, each(200.0, 0.0)), 0)
  found = survey([shelf, veneer].map(panel => slab.lay_flat(panel)))
  expect found[0][1] == Treatment { finish: :hidden, bevels: [] }
}

type Hundredths = Int where 10 <= it <= 150

test "a flush butt joint is square and hides one edge, however thin either panel is" (
  thin: Hundredths,
  placement: Placement,
) {
  veneer = F64(thin) / 100.0
  (top, side) = each((18.0, veneer), (veneer, 18.0), (veneer, veneer))
  panels = [
    Panel { ..shelf, thickness: top },
    block("side", vec3(600.0, 0.0, -200.0), vec3(600.0 + side, 300.0, 0.0), 0),
  ].map(panel => placement.of(panel))
  found = survey(panels.map(panel => slab.lay_flat(panel))).join([])
  expect found.all(edge => edge.bevels.is_empty())
  expect found[1].finish == :hidden and found.count(edge => edge.finish == :hidden) == 1
}

// A wall whose face starts at the top of the shelf's edge 2, and folds down from the shelf's by
// this angle. Its x is the distance down from there. It's behind that face, or else in front.
fn hanging(wall: Panel, degrees: F64, is_beyond: Bool) -> Panel {
  placed = moved(wall, vec3(0.0, 0.0, if is_beyond { wall.thickness } else { 0.0 }))
  moved(turned(placed, vec3(0.0, 1.0, 0.0), degrees), vec3(600.0, 0.0, 0.0))
}

const tall_wall: Panel = level("wall", box((-200.0, 300.0), (-50.0, 350.0)))

type Depth = Int where 0 <= it <= 58

test "an edge shows through a cutout, however small a part of it that faces" (
  depth: Depth,
  placement: Placement,
) {
  // The nine depths are over 7 mm apart in this, and the hole is 2 mm high.
  worktop = Panel { ..shelf, thickness: 60.0 }
  (degrees, top) = (each(90.0, 70.0, 125.0), F64(depth))
  hole: List<(F64, F64)> = each(
    box((top, top + 2.0), (100.0, 110.0)),
    [(top, 105.0), (top + 1.0, 100.0), (top + 2.0, 105.0), (top + 1.0, 110.0)],
    box((top, top + 2.0), (297.0, 320.0)),
  )
  for (wall, finish) in [(tall_wall, Finish.hidden), (pierced(tall_wall, hole), Finish.shown)] {
    panels = [worktop, hanging(wall, degrees, is_beyond: true)]
    expect finishes(panels.map(panel => placement.of(panel)))[1] == finish
  }
}

test "a cutout that's flush with an edge, or is filled, leaves it hidden" (placement: Placement) {
  hole = each(
    box((-100.0, 0.0), (100.0, 200.0)),
    box((18.0, 100.0), (100.0, 200.0)),
    box((-100.0, 100.0), (300.0, 320.0)),
  )
  filled = box((5.0, 6.5), (100.0, 200.0))
  walls = [pierced(pierced(tall_wall, filled), hole), level("plug", filled)]
  panels = [shelf] + walls.map(wall => hanging(wall, 90.0, is_beyond: true))
  expect finishes(panels.map(panel => placement.of(panel)))[1] == :hidden
}

test "a miter shows through a cutout that breaks into it" (placement: Placement) {
  (from, finish) = each((8.0, Finish.shown), (18.6, Finish.hidden), (40.0, Finish.hidden))
  riser = pierced(rectangle("riser", 200.0, 300.0), box((from, 60.0), (100.0, 200.0)))
  panels = [shelf, hanging(riser, 90.0, is_beyond: false)].map(panel => placement.of(panel))
  treatment = survey(panels.map(panel => slab.lay_flat(panel)))[0][1]
  expect treatment.finish == finish and treatment.bevels.map(bevel => bevel.joint) == [:miter]
}

type Fold = Int where 5 <= it <= 160

test "a liner that's mitered into a cutout hides both edges" (fold: Fold, placement: Placement) {
  top = pierced(
    level("top", box((0.0, 1200.0), (-100.0, 400.0))),
    box((600.0, 900.0), (0.0, 300.0)),
  )
  liner = hanging(rectangle("liner", 200.0, 300.0), each(-1.0, 1.0) * F64(fold), is_beyond: false)
  panels = [top, liner].map(panel => placement.of(panel))
  found = survey(panels.map(panel => slab.lay_flat(panel))).join([])
  mitered = found.filter(edge => edge.bevels.any(bevel => bevel.joint == :miter))
  expect mitered.map(edge => edge.finish) == [:hidden, :hidden]
}

test "a door's cutout shows unless it's marked, and a door hides no cutout's edge" {
  corners = box((100.0, 200.0), (100.0, 200.0))
  (is_door, is_marked, is_plug_door, finish) = each(
    (false, false, false, Finish.hidden),
    (false, false, true, Finish.shown),
    (true, false, false, Finish.shown),
    (true, true, true, Finish.hidden),
  )
  panels = [
    Panel { ..pierced(shelf, corners, hidden: is_marked), opens: is_door },
    Panel { ..level("plug", corners), opens: is_plug_door },
  ]
  expect finishes(panels) == List.filled(4, Finish.shown) + List.filled(4, finish)
}

// One side of a level, convex shape, and the plane that it's finished to. That crosses the side at
// the depth `crossing`, and leans out by `slope` for each millimeter of depth.
data Wall { side: Segment, slope: F64, crossing: F64 }

fn any_walls(edit rng: random.Rng) -> List<Wall> {
  count = 3 + rng.below(4)
  tips = List.filled_by(count, at => {
    angle = tau * (F64(at) + 0.3 * rng.float()) / F64(count)
    vec2(angle.cos(), angle.sin()) * 900.0
  })

  outline.sides_through(tips).map(side => Wall {
    side,
    slope: F64(rng.below(3) - 1) * (0.2 + rng.float()),
    crossing: 9.0 * F64(rng.below(3)),
  })
}

fn Wall.point(self, distance: F64, depth: F64) -> Spatial {
  out = @side.outward() * @slope * (depth - @crossing)
  Spatial.of(@side.start + @side.direction() * distance + out, -depth)
}

fn Wall.normal(self) -> Spatial { Spatial.of(@side.outward(), @slope) }

// How far along this wall it meets another, at a depth.
fn Wall.meets(self, other: Wall, depth: F64) -> F64 {
  (other.point(0.0, 0.0) - @point(0.0, depth)).dot(other.normal())
    / @side.direction().dot(other.side.outward())
}

// A board that's too thin to hide anything that's drawn poking into it. `ends` gives the distances
// that it runs between at a depth.
fn Wall.board(self, id: Str, is_inside: Bool, ends: fn(F64) -> (F64, F64)) -> Panel {
  (top, foot) = (ends(-30.0), ends(48.0))
  corners = [(top.0, -30.0), (top.1, -30.0), (foot.1, 48.0), (foot.0, 48.0)]
  Panel {
    ..shelf,
    id,
    thickness: 2.0,
    outline: corners.map(((distance, depth)) => triple(@point(distance, depth))),
    facing: triple(if is_inside { @normal() } else { -@normal() }),
    grain: triple(Spatial.of(@side.direction(), 0.0)),
  }
}

// The shape is a shelf inside its walls, or an opening around them. The walls meet exactly, so they
// cover all of the finished edges and no more, until one of them is cut short.
test "an edge is hidden just if it's covered once its panel's bevels are cut" (
  seed: u32,
  placement: Placement,
) {
  var rng = random.new(seed)
  is_opening = each(false, true)
  for _ in 0..10 {
    walls = any_walls(edit rng)
    count = walls.size

    // A side may have an extra corner near either end.
    var corners = List<Flat>(), owners = List<Size>()
    for at, wall in walls {
      distances = [
        0.0,
        0.3 + 20.0 * rng.float().powi(2),
        wall.side.length() - 0.3 - 20.0 * rng.float().powi(2),
      ]
      for distance in distances.filter(each => each == 0.0 or rng.below(3) == 0) {
        corners.push(wall.side.start + wall.side.direction() * distance)
        owners.push(at)
      }
    }

    shape = corners.map(corner => (corner.x, corner.y))
    top = level("top", box((-2000.0, 2000.0), (-2000.0, 2000.0)))
    panel = if is_opening { pierced(top, shape) } else { level("shelf", shape) }
    boards = List.filled_by(count, at => {
      (before, wall, after) = (walls[(at + count - 1) % count], walls[at], walls[(at + 1) % count])
      wall.board("{at}", is_opening, depth => (wall.meets(before, depth), wall.meets(after, depth)))
    })

    found = finishes_by_wall([panel] + boards, placement, owners)
    expect found.all(((_, finish)) => finish == :hidden)

    // The first wall now ends square, and leaves more bare than the next one's thickness makes up.
    // If it can, it still covers the edge as that's drawn.
    (first, drawn) = (walls[0], walls[0].side.length())
    tip = max(first.meets(walls[1], 0.0), first.meets(walls[1], 18.0))
    end = if tip > drawn + 10.0 { drawn } else { min(tip, drawn) - 10.0 }
    short = first.board("0", is_opening, depth => (first.meets(walls[count - 1], depth), end))
    expect finishes_by_wall([panel, short] + boards[1..], placement, owners).has((0, :shown))
  }
}

// The finishes of the first panel's last edges, each with the wall that it's along.
fn finishes_by_wall(panels: [Panel], placement: Placement, owners: [Size]) -> List<(Size, Finish)> {
  placed = panels.map(panel => placement.of(panel))
  slabs = placed.map(panel => slab.lay_flat(panel))
  found = survey(slabs)[0]
  sides = slabs[0].sides_in_model_order()
  List.filled_by(
    owners.size,
    at => (owners[at], found[sides[sides.size - owners.size + at]].finish),
  )
}

// A 2 mm back whose face passes through the top of the shelf's edge 3, from x = `from` on.
fn back_leaning(slope: F64, from: F64 = -18.0) -> Panel {
  wall = Wall {
    side: Segment { start: vec2(600.0, 300.0), end: vec2(0.0, 300.0) },
    slope,
    crossing: 0.0,
  }

  wall.board("back", false, _ => (-18.0, 600.0 - from))
}

// An end that's cut to fit a back with this slope.
fn end_fitting(slope: F64, x: F64) -> Panel {
  corners: List<model.Triple> = [
    [x, 0.0, -50.0],
    [x, 300.0 + 50.0 * slope, -50.0],
    [x, 300.0 - 50.0 * slope, 50.0],
    [x, 0.0, 50.0],
  ]
  Panel { ..full_upright(0.0), outline: corners }
}

test "a bevel that stops short of a corner leaves the next edge as it's drawn" {
  (from, finish) = each((0.4, Finish.shown), (2.0, Finish.hidden))
  expect finishes([shelf, back_leaning(1.0, from), full_upright(-18.0)])[3] == finish
}

test "a bevel cuts through a nipped corner, and on into the next edge" (placement: Placement) {
  nipped = level("shelf", [(0.0, 0.0), (600.0, 0.0), (600.0, 300.0), (4.0, 300.0), (0.0, 296.0)])
  panels = [nipped, back_leaning(-1.0), end_fitting(-1.0, 0.0)]
  expect finishes(panels.map(panel => placement.of(panel)))[2..] == [:hidden, :shown, :hidden]
}

test "a piece of an edge that a bevel cuts away isn't hidden in open air" {
  split = level("shelf", [(0.0, 0.0), (600.0, 0.0), (600.0, 300.0), (0.0, 300.0), (0.0, 299.8)])
  panels = [split, back_leaning(-1.0, from: 0.0)]
  expect finishes(panels)[3..] == [:shown, :shown]
  expect finishes(panels + [end_fitting(-1.0, 0.0)])[3..] == [:hidden, :hidden]
}

test "a miter shows where the next edge's bevel runs past its partner" (placement: Placement) {
  (foot, finish) = each((300.0, Finish.shown), (400.0, Finish.hidden))
  riser = level("riser", [(0.0, 0.0), (100.0, 0.0), (100.0, foot), (0.0, 300.0)])

  // The back stops level with the shelf's underside, so it doesn't bevel the riser.
  corners: List<model.Triple> = [
    [0.0, 250.0, 50.0],
    [600.0, 250.0, 50.0],
    [600.0, 300.0, 0.0],
    [582.0, 318.0, -18.0],
    [0.0, 318.0, -18.0],
  ]
  back = Panel { ..back_leaning(1.0), outline: corners }
  panels = [shelf, hanging(riser, 90.0, is_beyond: false), back]
  expect finishes(panels.map(panel => placement.of(panel)))[1] == finish
}

// The plane of the points whose dot product with `normal` is `distance`.
data Boundary { normal: Spatial, distance: F64 }

fn Boundary.beyond(self, by: F64) -> Boundary { Boundary { ..self, distance: @distance + by } }

fn corner_of(a: Boundary, b: Boundary, c: Boundary) -> Spatial {
  sum = b.normal.cross(c.normal) * a.distance
    + c.normal.cross(a.normal) * b.distance
    + a.normal.cross(b.normal) * c.distance
  sum / a.normal.dot(b.normal.cross(c.normal))
}

// A panel stops at those that outrank it, and runs well past the rest. It's drawn by either face.
test "a box with leaning walls hides every edge that stops at another panel" (seed: u32) {
  var rng = random.new(seed), ranks: List<Int> = [0, 1, 2, 3, 4, 5]
  rng.shuffle(edit ranks)
  axes = [vec3(1.0, 0.0, 0.0), vec3(0.0, 1.0, 0.0), vec3(0.0, 0.0, 1.0)]
  insides = List.filled_by(6, at => {
    lean = vec3(rng.float() - 0.5, rng.float() - 0.5, rng.float() - 0.5) * 0.6
    normal = axes[at % 3] * (if at < 3 { 1.0 } else { -1.0 }) + lean
    Boundary { normal: normal.normalize_or_zero(), distance: 400.0 }
  })

  around = List.filled_by(6, at => [1, 2, 4, 5].map(step => (at + step) % 6))
  panels = List.filled_by(6, at => {
    (thickness, is_by_outside) = (F64(6 + rng.below(20)), rng.below(2) == 0)
    face = insides[at].beyond(if is_by_outside { thickness } else { 0.0 })
    ends = around[at].map(other => {
      insides[other].beyond(
        if ranks[other] > ranks[at] { 0.0 } else { 30.0 + 30.0 * F64(ranks[at]) }
      )
    })

    corners = List.filled_by(4, edge => corner_of(face, ends[(edge + 3) % 4], ends[edge]))
    Panel {
      ..shelf,
      id: "{at}",
      thickness,
      outline: corners.map(corner => triple(corner)),
      facing: triple(if is_by_outside { face.normal } else { -face.normal }),
      grain: triple(corners[1] - corners[0]),
    }
  })

  for at in 0..6 {
    expect finishes(panels[at..] + panels[..at])
      == around[at].map(other => if ranks[other] > ranks[at] { Finish.hidden } else { :shown })
  }
}
