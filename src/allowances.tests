import math { tau }
import random
import vectors { vec2 }
import ./blank { Blank }
import ./edges { Finish }
import ./fixtures { Placement, any_star, cut_along, is_near, level, rectangle }
import ./model { BadPanel, Panel }
import ./outline { Segment }
import ./part

const usual = Allowances { trim: 3.0, hull: 20.0 }

fn square(finishes: [Finish]) -> List<Treatment> {
  finishes.map(finish => Treatment { finish, bevels: [] })
}

fn blank_for(panel: Panel, finishes: [Finish], allowed: Allowances = usual) -> (Int, Int) {
  wood = allowed.wood_for(slab.lay_flat(panel), square(finishes))
  Blank { length, width } = blank.around(wood.map(corner => part.point(corner)), 0)
  (length, width)
}

test "each side of a rectangle adds its own allowance" {
  finishes = [each(Finish.all), each(Finish.all), each(Finish.all), each(Finish.all)]
  added = finishes.map(finish => match finish {
    :shown => -3
    :hidden => 0
    :hull => 20
  })

  expect blank_for(rectangle("a", 600.0, 300.0), finishes)
    == (600 + added[1] + added[3], 300 + added[0] + added[2])
}

test "a sloping hull edge gets its full allowance, measured square to it" {
  // The slope is that of a 3-4-5 triangle, so 20 mm square to the edge is 25 mm along the grain.
  panel = level("a", [(0.0, 0.0), (600.0, 0.0), (375.0, 300.0), (0.0, 300.0)])
  expect blank_for(panel, [:hidden, :hull, :hidden, :hidden]) == (625, 300)
}

test "a curved hull edge gets its allowance at the bulge" {
  panel = level("a", [(0.0, 0.0), (580.0, 0.0), (600.0, 150.0), (580.0, 300.0), (0.0, 300.0)])
  expect blank_for(panel, [:hidden, :hull, :hull, :hidden, :hidden]) == (621, 300)
}

test "a hull edge partway along a straight side gets its allowance" {
  panel =
    level("a", [(0.0, 0.0), (200.0, 0.0), (400.0, 0.0), (600.0, 0.0), (600.0, 300.0), (0.0, 300.0)])
  expect blank_for(panel, [:shown, :hull, :shown, :shown, :shown, :shown]) == (594, 317)
}

test "a shallow corner takes the larger of its edges' allowances" {
  panel = level("a", [(0.0, 0.0), (300.0, -60.0), (600.0, 0.0), (600.0, 300.0), (0.0, 300.0)])
  (first, second): (Finish, Finish) = each((Finish.hull, Finish.shown), (Finish.shown, Finish.hull))
  no_trim = Allowances { trim: 0.0, hull: 20.0 }
  expect blank_for(panel, [first, second, :shown, :shown, :shown], no_trim) == (600, 381)
}

test "a sharp tip against the hull doesn't run away" {
  panel = level("a", [(0.0, 0.0), (1000.0, 0.0), (0.0, 10.0)])
  expect blank_for(panel, [:hidden, :hull, :hidden]) == (1021, 30)
}

test "a part that would be all trim is refused" {
  all_shown: List<Finish> = [:shown, :shown, :shown, :shown]
  (length, width) = each((600.0, 6.0), (600.0, 4.0), (4.0, 4.0))
  expect blank_for(rectangle("a", length, width), all_shown) fails BadPanel {
    problem: :all_trim,
    ..,
  }

  expect blank_for(rectangle("a", 600.0, 3.0), [:shown, :hidden, :hidden, :hidden]) fails BadPanel {
    problem: :all_trim,
    ..,
  }

  expect blank_for(rectangle("a", 600.0, 7.0), all_shown) == (594, 1)
}

// How far out a square edge has to move.
fn owed_to(finish: Finish, allowed: Allowances) -> F64 {
  match finish {
    :shown => -allowed.trim
    :hidden => 0.0
    :hull => allowed.hull
  }
}

// How far a point is along a side, and how far outside it.
fn relative_to(side: Segment, point: Flat) -> (F64, F64) {
  ((point - side.start).dot(side.direction()), (point - side.start).dot(side.outward()))
}

// Trim runs on past the end of its edge, to meet a neighbor that slopes away.
fn may_be_trim(point: Flat, sides: [Segment], finishes: [Finish]) -> Bool {
  for at, side in sides {
    (along, outside) = relative_to(side, point)
    if finishes[at] == :shown and outside.abs() <= 3.01 and -6.0 <= along <= side.length() + 6.0 {
      return true
    }
  }

  false
}

// Samples points that have to be wood. The outline is a star around (0, 0), with many inside
// corners.
test "any shape's wood includes all but its trim, and the hull's allowance" (seed: u32) {
  var rng = random.new(seed)
  count = 4 + rng.below(12)
  corners = any_star(edit rng, count, 100.0, 1000.0)
  finishes = List.filled_by(count, _ => Finish.all[rng.below(3)])
  panel = level("a", corners)
  star = slab.lay_flat(panel)
  center = -star.origin.xy()
  wood = outline.bounds(usual.wood_for(star, square(finishes)))

  var needed = List<Flat>()
  for at, side in star.sides {
    for step in 0..=20 {
      on_edge = side.start.mix(side.end, F64(step) / 20.0)
      for inset in [0.0, 1.0, 3.1, 5.0, 10.0] {
        point = on_edge + (center - on_edge).normalize_or_zero() * inset
        if not may_be_trim(point, star.sides, finishes) { needed.push(point) }
      }

      // Near an end, the extra wood stops at the line of the next edge.
      is_clear_of_ends = 45.0 <= relative_to(side, on_edge).0 <= side.length() - 45.0
      if finishes[at] == :hull and is_clear_of_ends { needed.push(on_edge + side.outward() * 20.0) }
    }
  }

  for point in needed {
    expect (point.max(wood.low).min(wood.high) - point).length() < 0.001
  }

  // Nor is any wood added far from the part.
  expect wood.low.min(vec2(-80.0, -80.0)) == vec2(-80.0, -80.0)
  expect wood.high.max(star.size() + 80.0) == star.size() + 80.0
}

// The model saws the part out of a large sheet, with one cut for each edge.
test "a convex part's wood is what sawing along its moved edges leaves" (seed: u32) {
  var rng = random.new(seed)
  for _ in 0..20 {
    count = 4 + rng.below(9)
    (phase, width) = (tau * rng.float(), 600.0 + 400.0 * rng.float())
    corners = List.filled_by(count, at => {
      angle = phase + tau * (F64(at) + 0.5 * rng.float()) / F64(count)
      (1000.0 * angle.cos(), width * angle.sin())
    })

    panel = level("a", corners)
    flat = slab.lay_flat(panel)
    finishes = List.filled_by(count, _ => Finish.all[rng.below(3)])
    var sheet: List<Flat> = [vec2(-1e4, -1e4), vec2(1e4, -1e4), vec2(1e4, 1e4), vec2(-1e4, 1e4)]
    var is_any_shallow = false
    for at, side in flat.sides {
      sheet = cut_along(sheet, side.start, side.end, owed_to(finishes[at], usual))
      if side.direction().dot(flat.sides[(at + 1) % count].direction()) > 0.86 {
        is_any_shallow = true
      }
    }

    (sawn, wood) = (outline.bounds(sheet), outline.bounds(usual.wood_for(flat, square(finishes))))
    for spare in [
      sawn.low.x - wood.low.x,
      sawn.low.y - wood.low.y,
      wood.high.x - sawn.high.x,
      wood.high.y - sawn.high.y,
    ] {
      expect spare >= -0.001

      // A shallow corner may give one edge the other's allowance, which is up to 23 mm more.
      expect spare <= if is_any_shallow { 24.0 } else { 0.001 }
    }
  }
}

const wide = Allowances { trim: 20.0, hull: 20.0 }

// An outline as each edge's first corner and its finish.
type Drawn = List<(Flat, Finish)>

fn panel_of(drawn: Drawn) -> Panel { level("a", drawn.map(((corner, _)) => (corner.x, corner.y))) }

// A level panel's wood, in the model's own x and y.
fn wood_of(drawn: Drawn) -> List<Flat> {
  panel = panel_of(drawn)
  flat = slab.lay_flat(panel)
  wide.wood_for(flat, square(drawn.map(edge => edge.1))).map(corner => corner + flat.origin.xy())
}

fn box_of(drawn: Drawn) -> outline.Bounds { outline.bounds(wood_of(drawn)) }

// The stars have inside corners, shallow ones and sharp tips.
test "a corner that only splits a straight edge never changes the wood" (
  seed: u32,
  placement: Placement,
) {
  var rng = random.new(seed)
  for _ in 0..10 {
    count = 4 + rng.below(9)
    whole = List.filled_by(count, at => {
      angle = tau * (F64(at) + 0.7 * rng.float()) / F64(count)
      (vec2(angle.cos(), angle.sin()) * (300.0 + 1700.0 * rng.float()), Finish.all[rng.below(3)])
    })

    var split = Drawn()
    for at, (corner, finish) in whole {
      next = whole[(at + 1) % count].0
      near = [0.2 + 20.0 * rng.float().powi(3), 25.0 + 15.0 * rng.float()]
      length = (next - corner).length()
      split.push((corner, finish))
      for distance in near + near.reversed().map(each => length - each) {
        if rng.below(2) == 0 { split.push((corner.mix(next, distance / length), finish)) }
      }
    }

    first = rng.below(split.size)
    restarted = split[first..] + split[..first]
    expect is_near(box_of(whole), box_of(restarted), 0.001)

    // Placing it rounds the corners off. Then it can't be told which of two that are a hair apart
    // is a shallow kink, and which only splits an edge.
    sizes = [whole, restarted].map(drawn => {
      panel = placement.of(panel_of(drawn))
      outline.bounds(wide.wood_for(slab.lay_flat(panel), square(drawn.map(edge => edge.1)))).size()
    })

    expect (sizes[0] - sizes[1]).max_abs_component() < 0.1
  }
}

// An arc from `start` that stops short of `end`, and turns left by this many degrees in all.
fn arc(start: Flat, end: Flat, degrees: F64, pieces: Int) -> List<Flat> {
  (half, chord) = (degrees.to_radians() / 2.0, end - start)
  right = vec2(chord.y, -chord.x)
  List.filled_by(pieces, at => {
    angle = half * (2.0 * F64(at) / F64(pieces) - 1.0)
    start.mix(end, 0.5)
      + (chord * angle.sin() + right * (angle.cos() - half.cos())) / (2.0 * half.sin())
  })
}

// A convex shape whose sides are straight or bowed. Its corners turn by over 30 degrees, or are
// rounded between two sides that have the same finish.
fn any_convex_shape(edit rng: random.Rng) -> Drawn {
  (count, phase) = (3 + rng.below(4), tau * rng.float())
  tips = List.filled_by(count, at => {
    angle = phase + tau * (F64(at) + 0.2 * rng.float()) / F64(count)
    vec2(angle.cos(), angle.sin()) * 400.0
  })

  sides = outline.sides_through(tips)
  finishes = List.filled_by(count, _ => Finish.all[rng.below(3)])
  is_rounded = rng.below(2) == 0
  var drawn = Drawn()
  for at, side in sides {
    before = (at + count - 1) % count
    (incoming, outgoing) = (sides[before].direction(), side.direction())
    corners = if not is_rounded {
      arc(side.start, side.end, 1.0 + 14.0 * rng.float(), [1, 12, 40, 300][rng.below(4)])
    } else if finishes[before] == finishes[at] {
      (cut, turn) = (2.0 + 60.0 * rng.float(), incoming.dot(outgoing).acos().to_degrees())
      (start, end) = (side.start - incoming * cut, side.start + outgoing * cut)
      arc(start, end, turn, 5 + rng.below(12)) + [end]
    } else {
      [side.start]
    }

    drawn.append(corners.map(corner => (corner, finishes[at])))
  }

  drawn
}

test "however finely a convex part is drawn, its wood is just what sawing leaves" (seed: u32) {
  var rng = random.new(seed)
  for _ in 0..5 {
    drawn = any_convex_shape(edit rng)
    var sheet: List<Flat> = [vec2(-1e4, -1e4), vec2(1e4, -1e4), vec2(1e4, 1e4), vec2(-1e4, 1e4)]
    for at, (corner, finish) in drawn {
      sheet = cut_along(sheet, corner, drawn[(at + 1) % drawn.size].0, owed_to(finish, wide))
    }

    expect is_near(box_of(drawn), outline.bounds(sheet), 0.01)
  }
}

// Its bottom is hidden, and these corners run from the end of that to the top left.
fn above_hidden_edge(corners: [Flat], finish: Finish) -> Drawn {
  [(vec2(0.0, 0.0), Finish.hidden)] + corners.map(corner => (corner, finish))
}

test "a hollow hull curve gets its allowance right down to the next edge" {
  // It leaves the bottom at 45 degrees. Its radius is 300 mm, and 280 once it's moved.
  center = vec2(600.0, 0.0) + vec2(1.0, -1.0) * 300.0 / (2.0).sqrt()
  pieces = each(50, 1000)
  corners = List.filled_by(pieces, at => {
    angle = (135.0 - 40.0 * F64(at) / F64(pieces)).to_radians()
    center + vec2(angle.cos(), angle.sin()) * 300.0
  })

  drawn = above_hidden_edge(corners + [vec2(0.0, 400.0)], :hull)
  foot = vec2(center.x - (280.0 * 280.0 - center.y * center.y).sqrt(), 0.0)
  expect wood_of(drawn).any(point => (point - foot).length() < 0.05)
  expect box_of(drawn).low.y.abs() < 0.001
}

test "a lipped curve keeps a sharp tip, and doesn't pass through the other side" {
  (pieces, bow) = (each(1, 20, 300), each(-4.0, 4.0))
  corners = arc(vec2(1000.0, 0.0), vec2(0.0, 250.0), bow, pieces) + [vec2(0.0, 250.0)]
  found = box_of(above_hidden_edge(corners, :shown))
  expect (found.high.x, found.low.y) == (1000.0, 0.0)
}

test "a hull curve that leaves an edge at under 30 degrees keeps its wood beyond that edge" {
  corners = arc(vec2(600.0, 0.0), vec2(1200.0, 600.0), 50.0, 200)
  found = box_of(above_hidden_edge(corners + [vec2(1200.0, 600.0), vec2(0.0, 600.0)], :hull))
  expect (found.low.y + 20.0).abs() < 0.001
}

test "a short hull edge at the end of a side keeps its allowance" {
  // It's in line with that side, or set back from it.
  y = each(0.0, 4.0)
  drawn: Drawn = [
    (vec2(0.0, 0.0), :hidden),
    (vec2(586.0, 0.0), :hull),
    (vec2(590.0, y), :hull),
    (vec2(600.0, y), :hidden),
    (vec2(600.0, 300.0), :hidden),
    (vec2(0.0, 300.0), :hidden),
  ]
  expect box_of(drawn).low.y <= y - 20.0
}

test "a lipped corner that's rounded, nipped or notched is cut as a square one is" {
  radius = each(2.0, 10.0, 19.0, 20.0, 21.0, 50.0)
  (start, end) = (vec2(600.0 - radius, 0.0), vec2(600.0, radius))
  corner = each(
    arc(start, end, 90.0, 6),
    arc(start, end, 90.0, 60),
    [start],
    [start, vec2(start.x, end.y)],
  )
  corners = [vec2(0.0, 0.0)] + corner + [end, vec2(600.0, 300.0), vec2(0.0, 300.0)]
  square_cut = outline.Bounds { low: vec2(20.0, 20.0), high: vec2(580.0, 280.0) }
  expect is_near(box_of(corners.map(point => (point, Finish.shown))), square_cut, 0.001)
}

test "a lipped side that flares out after a small step keeps its wood, nipped or not" {
  end: List<(F64, F64)> = each([(600, -40)], [(595, -38), (600, -33)])
  corners = [(0.0, 0.0), (500.0, 0.0), (500.0, 1.0)] + end + [(600.0, 300.0), (0.0, 300.0)]
  expect blank_for(level("a", corners), List.filled(corners.size, Finish.shown), wide) == (560, 291)
}

type Pieces = Int where 100 <= it <= 1000

test "a fine hull curve stops at the next edges, though its corners are rounded off" (
  pieces: Pieces,
  bow: Pieces,
) {
  (foot, top) = (vec2(600.0, 0.0), vec2(900.0, 1220.0))
  corners = (arc(foot, top, F64(bow) / 25.0, pieces) + [top]).map(corner => {
    corner.map(each => (each * 10.0).round() / 10.0)
  })

  var drawn = above_hidden_edge(corners + [vec2(0.0, 1220.0)], :hull)
  for edit edge in drawn[drawn.size - 2..] { edge.1 = :hidden }
  found = box_of(drawn)
  expect found.low.y.abs() < 0.001 and (found.high.y - 1220.0).abs() < 0.001
}

// Each side may have a tab, a notch or a step close to either end, and may end in a nipped corner.
// A few edges have another finish than the rest of their side.
fn any_fretted_shape(edit rng: random.Rng) -> Drawn {
  (count, phase) = (4 + rng.below(9), tau * rng.float())
  tips = List.filled_by(count, at => {
    angle = phase + tau * (F64(at) + 0.3 * rng.float()) / F64(count)
    vec2(angle.cos(), angle.sin()) * (800.0 + 400.0 * rng.float())
  })

  var drawn = Drawn()
  for side in outline.sides_through(tips) {
    // These are distances along the side, and out from it.
    first = any_fret(edit rng)
    last = any_fret(edit rng).reversed().map(((along, out)) => (side.length() - along, out))
    start: List<(F64, F64)> = if first.is_empty() or rng.below(4) > 0 { [(0.0, 0.0)] } else { [] }
    finish = Finish.all[rng.below(3)]
    for (along, out) in start + first + last {
      own = if rng.below(8) == 0 { Finish.all[rng.below(3)] } else { finish }
      drawn.push((side.at(along) + side.outward() * out, own))
    }
  }

  drawn
}

fn any_fret(edit rng: random.Rng) -> List<(F64, F64)> {
  (from, width) = (2.0 + 28.0 * rng.float(), 2.0 + 28.0 * rng.float())
  (to, taper) = (from + width, width * [0.0, 0.4 * rng.float()][rng.below(2)])
  out = [-1.0, 1.0, 1.0][rng.below(3)] * (1.0 + 29.0 * rng.float())
  match rng.below(4) {
    0 => [(from, 0.0), (from + taper, out), (to - taper, out), (to, 0.0)]
    1 => [(from, out), (to, out), (to + taper, 0.0)]
    else => []
  }
}

// The ends and the middle of each edge as it's moved. An edge may lose such a point only to one
// within 80 mm that it's drawn behind, so a tab loses nothing to the side that it stands out from.
// A corner that's within 0.02 mm of an edge's line is on that edge.
fn needed_wood(sides: [Segment], offsets: [F64]) -> List<Flat> {
  var needed = List<Flat>()
  for at, side in sides {
    for on_edge in [0.0, 0.5, 1.0].map(share => side.start.mix(side.end, share)) {
      point = on_edge + side.outward() * offsets[at]
      var is_lost = false
      for index, other in sides {
        (along, outside) = relative_to(other, on_edge)
        is_behind = -80.0 <= along <= other.length() + 80.0 and -80.0 <= outside <= 0.02
        if is_behind and relative_to(other, point).1 > offsets[index] + 0.0001 { is_lost = true }
      }

      if not is_lost { needed.push(point) }
    }
  }

  needed
}

// Joining the pieces of a straight edge may lose 0.02 mm.
test "a concave part with short edges has enough wood, whichever way its grain runs" (seed: u32) {
  var rng = random.new(seed)
  for _ in 0..10 {
    (drawn, allowed) = (any_fretted_shape(edit rng), [usual, wide][rng.below(2)])
    if outline.meets_itself(outline.sides_through(drawn.map(edge => edge.0))) { continue }

    (panel, finishes) = (panel_of(drawn), drawn.map(edge => edge.1))
    flat = slab.lay_flat(panel)
    wood = allowed.wood_for(flat, square(finishes))
    needed = needed_wood(flat.sides, finishes.map(finish => owed_to(finish, allowed)))
    for degrees in 0..360 by 5 {
      way = vec2(F64(degrees).to_radians().cos(), F64(degrees).to_radians().sin())
      expect reach_of(wood, way) >= reach_of(needed, way) - 0.02
    }
  }
}

fn reach_of(points: [Flat], way: Flat) -> F64 {
  points.map(point => point.dot(way)).max() else panic("there are points")
}
