import math { tau }
import random
import vectors { vec2 }
import ./bevels { Bevel }
import ./fixtures { Placement, box, is_near, level, pierced }
import ./model

const sheet: model.Panel = level("sheet", box((0.0, 3000.0), (0.0, 3000.0)))

// An edge is lipped if it moves by -3, and beveled if it moves by more than 0.
fn moving_by(offset: F64) -> Treatment {
  bevel = Bevel {
    other: 0,
    joint: :butt,
    stretch: Stretch { from: 0.0, to: 1.0 },
    front: 0.0,
    back: offset,
  }

  Treatment {
    finish: if offset == 0.0 { :hidden } else { :shown },
    bevels: if offset > 0.0 { [bevel] } else { [] },
  }
}

// The box to saw for a panel's one cutout, whose edges move by these offsets in the model's order.
fn sawn_in(panel: model.Panel, offsets: [F64]) -> Bounds? {
  flat = slab.lay_flat(panel)
  treatments = List.filled_by(flat.sides.size, index => {
    moving_by(if index < 4 { 0.0 } else { offsets[flat.edge_number(index) - 5] })
  })

  box_for(flat, flat.cutouts[0], treatments, Allowances { trim: 3.0, hull: 20.0 })
}

// Its lowest and highest x, and then y, to the nearest 0.1 mm.
fn sawn(corners: [(F64, F64)], offsets: [F64]) -> List<F64> {
  found = sawn_in(pierced(sheet, corners), offsets) else return []
  [found.low.x, found.high.x, found.low.y, found.high.y].map(each => (each * 10.0).round() / 10.0)
}

test "lipping or beveling a sawn rectangle gives the one that was drawn" (
  seed: u32,
  placement: Placement,
) {
  var rng = random.new(seed)
  low = vec2(100.0 + 900.0 * rng.float(), 100.0 + 900.0 * rng.float())
  high = low + vec2(81.0 + 900.0 * rng.float(), 81.0 + 900.0 * rng.float())
  moves = List.filled_by(4, _ => [-3.0, 0.0, 40.0 * rng.float()][rng.below(3)])

  // A side may be drawn in pieces, which rounding leaves a little out of line.
  tips = box((low.x, high.x), (low.y, high.y)).map(((x, y)) => vec2(x, y))
  var corners = List<(F64, F64)>(), offsets = List<F64>()
  for at, tip in tips {
    pieces = [1, 1, 2, 3, 20][rng.below(5)]
    for piece in 0..pieces {
      corner = tip.mix(tips[(at + 1) % 4], F64(piece) / F64(pieces))
      corners.push((corner.x, corner.y))
      offsets.push(moves[at])
    }
  }

  if rng.below(2) == 0 {
    corners[1..].reverse()
    offsets.reverse()
  }

  found = sawn_in(placement.of(pierced(sheet, corners)), offsets) else panic("1 mm is left")
  finished = Bounds {
    low: found.low - vec2(moves[3], moves[0]),
    high: found.high + vec2(moves[1], moves[2]),
  }

  expect is_near(finished, Bounds { low, high }, 0.05)
}

test "lipped edges run on until they meet, but a sharp corner is squared off" {
  diamond: List<(F64, F64)> = [(200.0, 100.0), (300.0, 200.0), (200.0, 300.0), (100.0, 200.0)]
  expect sawn(diamond, [-3.0; 4]) == [95.8, 304.2, 95.8, 304.2]
  expect sawn([(100.0, 100.0), (1100.0, 100.0), (100.0, 110.0)], [-3.0; 3])
    == [97.0, 1103.0, 97.0, 113.0]
}

test "a side that's in pieces is boxed by the one that's sawn farthest out" {
  split: List<(F64, F64)> = [
    (100.0, 100.0),
    (200.0, 100.0),
    (300.0, 100.0),
    (300.0, 200.0),
    (100.0, 200.0),
  ]
  (first, second, lowest) = each((-3.0, 0.0, 97.0), (18.0, -3.0, 97.0), (18.0, 5.0, 105.0))
  expect sawn(split, [first, second, 0.0, 0.0, 0.0]) == [100.0, 300.0, lowest, 200.0]
}

test "a bevel leaves no sliver beside a side that's drawn in pieces" {
  (x, offset, lowest) = each((99.99, 0.0, 100.0), (100.0, -3.0, 97.0))
  kinked: List<(F64, F64)> = [
    (100.0, 100.0),
    (300.0, 100.0),
    (300.0, 200.0),
    (x, 200.0),
    (100.0, 110.0),
  ]
  expect sawn(kinked, [18.0, 0.0, 0.0, offset, 0.0]) == [lowest, 300.0, 118.0, 200.0]
}

test "bevels that meet or pass each other leave nothing to saw" (placement: Placement) {
  slot = placement.of(pierced(sheet, box((100.0, 500.0), (100.0, 118.0))))
  ends = each(-3.0, 0.0, 10.0, 300.0)
  (near, far) = each((18.0, 0.0), (9.0, 9.0), (21.0, -3.0), (40.0, 0.0), (40.0, 40.0))
  expect sawn_in(slot, [near, ends, far, ends]) is none
}

test "a bevel that only just leaves an opening has it sawn" {
  slot = box((100.0, 500.0), (100.0, 118.0))
  expect sawn(slot, [17.9, -3.0, 0.0, -3.0]) == [97.0, 503.0, 117.9, 118.0]
  expect sawn(slot, [20.0, 0.0, -3.0, 0.0]) == [100.0, 500.0, 120.0, 121.0]
}

test "a bevel may close one arm of an opening, and leave the other" {
  ell: List<(F64, F64)> = [
    (100.0, 100.0),
    (500.0, 100.0),
    (500.0, 110.0),
    (200.0, 110.0),
    (200.0, 400.0),
    (100.0, 400.0),
  ]
  expect sawn(ell, [18.0, -3.0, -3.0, -3.0, -3.0, -3.0]) == [97.0, 203.0, 118.0, 403.0]
  expect sawn(ell, [0.0, 0.0, 18.0, 0.0, 0.0, 0.0]) == [100.0, 200.0, 100.0, 400.0]
  expect sawn(ell, [0.0, 0.0, 18.0, 18.0, 0.0, 0.0]) == [100.0, 182.0, 100.0, 400.0]
  expect sawn(ell, [0.0, 0.0, 5.0, 5.0, 0.0, 0.0]) == [100.0, 500.0, 100.0, 400.0]
}

test "two bevels around a corner of the wood leave no crack to saw" {
  ridged: List<(F64, F64)> = [
    (100.0, 100.0),
    (200.0, 105.0),
    (300.0, 100.0),
    (300.0, 200.0),
    (100.0, 200.0),
  ]
  expect sawn(ridged, [18.0, 18.0, 0.0, 0.0, 0.0]) == [100.0, 300.0, 118.0, 200.0]
}

test "a round hole grows by its trim, and shrinks by its bevels" {
  circle = List.filled_by(72, at => {
    angle = tau * F64(at) / 72.0
    (200.0 + 20.0 * angle.cos(), 200.0 + 20.0 * angle.sin())
  })

  expect sawn(circle, [-3.0; 72]) == [177.0, 223.0, 177.0, 223.0]
  expect sawn(circle, [15.0; 72]) == [195.0, 205.0, 195.0, 205.0]
  expect sawn(circle, [25.0; 72]) == []
}

// The model starts from a hole as large as the sheet, and fills in what's behind each moved edge.
test "a convex opening is what's inside all of its moved edges" (seed: u32) {
  var rng = random.new(seed)
  for _ in 0..20 {
    // Every corner turns by 30 to 150 degrees, so its edges run on until they meet.
    (count, phase, radius) = (3 + rng.below(5), tau * rng.float(), 10.0 + 90.0 * rng.float())
    tips = List.filled_by(count, at => {
      angle = phase + tau * (F64(at) + 0.2 * rng.float()) / F64(count)
      vec2(angle.cos(), angle.sin()) * radius + 1000.0
    })

    offsets = List.filled_by(count, _ => [-3.0, 0.0, 40.0 * rng.float()][rng.below(3)])
    found = sawn_in(pierced(sheet, tips.map(tip => (tip.x, tip.y))), offsets)
    [left, surely_left] = [0.0, 0.06].map(spare => {
      var hole = box((0.0, 3000.0), (0.0, 3000.0)).map(((x, y)) => vec2(x, y))
      for at, tip in tips {
        hole = fixtures.cut_along(hole, tip, tips[(at + 1) % count], -offsets[at] - spare)
      }

      hole
    }) else panic("there are two")

    match found {
      some(around) => expect not left.is_empty() and is_near(around, outline.bounds(left), 0.01)
      none => expect surely_left.is_empty()
    }
  }
}

test "a short lipped edge isn't sawn past the hidden one beside it" {
  sloping: List<(F64, F64)> = [(300.0, 100.0), (301.0, 101.0), (400.0, 200.0)]
  corners = [(100.0, 100.0)] + sloping + [(100.0, 200.0)]
  expect sawn(corners, [0.0, -3.0, -3.0, 0.0, 0.0]) == [100.0, 404.2, 100.0, 200.0]
}
