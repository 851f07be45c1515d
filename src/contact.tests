import random
import ./fixtures { Placement, any_star, block, level, moved, rectangle, shelf, turned }
import ./model { Panel }

// Where the first panel's edge 2 is within 1.5 mm of the second, to the nearest 0.1 mm.
fn near(panels: [Panel]) -> List<(F64, F64)> {
  slabs = panels.map(panel => slab.lay_flat(panel))
  within(1.5, slabs[0], slabs[0].sides[1], slabs[1]).map(stretch => {
    ((stretch.from * 10.0).round() / 10.0, (stretch.to * 10.0).round() / 10.0)
  })
}

test "the gap is measured in a straight line, around a corner too" {
  // The block's corner is this far beyond the top of the edge, and this far above it.
  (out, up, expected) = each(
    (0.0, -50.0, (98.5, 201.5)),
    (1.2, -50.0, (99.1, 200.9)),
    (1.0, 1.0, (99.5, 200.5)),
    (1.1, 1.1, none),
    (1.6, -50.0, none),
    (-5.0, 1.6, none),
  )
  other = block("block", vec3(600.0 + out, 100.0, up), vec3(618.0, 200.0, 50.0), 0)
  found = near([shelf, other])
  expect found.size <= 1 and found.first() == expected
}

test "a veneer is found though it crosses only the middle of a thick edge" (placement: Placement) {
  veneer = Panel {
    ..level("veneer", [(-90.0, -90.0), (90.0, -90.0), (0.0, 900.0)]),
    thickness: 0.1,
  }

  crossing = moved(turned(veneer, vec3(0.0, 1.0, 0.0), 30.0), vec3(600.0, 0.0, -7.0))
  expect near([shelf, crossing].map(panel => placement.of(panel))) == [(0.0, 300.0)]
}

// A small, lopsided star near the origin.
fn any_small_star(edit rng: random.Rng) -> Panel {
  count = 4 + rng.below(5)
  corners = any_star(edit rng, count, 5.0, 35.0)
  var star = Panel { ..level("star", corners), thickness: 0.1 + 25.0 * rng.float().powi(2) }

  // Square turns make sides and faces parallel, which is where the sums are likeliest to fail.
  for axis in [vec3(1.0, 0.0, 0.0), vec3(0.0, 1.0, 0.0), vec3(0.0, 0.0, 1.0)] {
    degrees = if rng.below(2) == 0 { 90.0 * F64(rng.below(4)) } else { 360.0 * rng.float() }
    star = turned(star, axis, degrees)
  }

  star
}

test "an edge is near a slab just where measuring its points says so" (seed: u32) {
  var rng = random.new(seed)
  for _ in 0..10 {
    panels = [any_small_star(edit rng), any_small_star(edit rng)]
    (own, other) = (slab.lay_flat(panels[0]), slab.lay_flat(panels[1]))
    for side in own.sides {
      found = within(1.5, own, side, other)
      ends = found.flat_map(stretch => [stretch.from - 0.01, stretch.to + 0.01].map(end => end))
      for distance in ends + List.filled_by(20, _ => side.length() * rng.float()) {
        if not (0.0 <= distance <= side.length()) { continue }
        gap = fixtures.distance_through(other, own, side.start + side.direction() * distance)
        is_found = found.any(stretch => stretch.from <= distance <= stretch.to)
        expect if is_found { gap <= 1.55 } else { gap > 1.5 }
      }
    }
  }
}
