import random
import vectors { vec3 }
import ./fixtures {
  Placement, block, from_behind, leaning, level, mirrored, moved, rectangle, shelf, turned,
}
import ./model { Panel }

// A piece of a leaning wall, whose good face is toward the shelf.
fn facet(id: Str, degrees: F64, crossing: F64, low: F64, high: F64) -> Panel {
  from_behind(leaning(degrees, id, crossing: crossing, heights: (low, high)))
}

fn lining(degrees: F64) -> Panel { facet("lining", degrees, 0.0, -200.0, 200.0) }

// Each warning, as "panel/other". They have to be the same with the panels in the opposite order.
fn warnings(panels: [Panel]) -> List<Text> {
  found = [copy panels, panels.reversed()].map(ordered => {
    slabs = ordered.map(panel => slab.lay_flat(panel))
    var pairs = List<Text>()
    for at, slants in find(slabs, edges.survey(slabs)) {
      for slant in slants { pairs.push("{ordered[at].id}/{ordered[slant.other].id}") }
    }

    pairs.sorted()
  })

  expect found[0] == found[1]
  copy found[0]
}

fn placed_warnings(panels: [Panel], placement: Placement) -> List<Text> {
  warnings(panels.map(panel => placement.of(panel)))
}

type Lean = Int where 1 <= it <= 84
type ThroughShelf = Int where -18 <= it <= 0

test "a lining's seam behind a beveled shelf gets no warning" (
  lean: Lean,
  crossing: ThroughShelf,
  placement: Placement,
) {
  degrees = each(-1.0, 1.0) * F64(lean)
  for seam in -24..=6 {
    below = facet("below", degrees, F64(crossing), -200.0, F64(seam))
    above = facet("above", degrees, F64(crossing), F64(seam), 200.0)
    expect placed_warnings([shelf, below, above], placement) == []
  }
}

test "nor does a seam that's open, or between pieces of different thicknesses" (
  placement: Placement,
) {
  (gap, thickness) = each((2.5, 12.0), (0.0, 3.0), (0.0, 40.0))
  below = facet("below", 30.0, -18.0, -200.0, -3.0)
  above = Panel { ..facet("above", 30.0, -18.0, gap - 3.0, 200.0), thickness }
  expect placed_warnings([shelf, below, above], placement) == []
}

type Facet = Int where -60 <= it <= 60

test "a lining's kink behind a beveled shelf gets no warning" (
  lower: Facet,
  upper: Facet,
  kink: ThroughShelf,
  placement: Placement,
) {
  panels = [
    shelf,
    facet("below", F64(lower) + 0.7, F64(kink), -200.0, F64(kink)),
    facet("above", F64(upper) + 0.7, F64(kink), F64(kink), 200.0),
  ].map(panel => placement.of(panel))

  found = edges.survey(panels.map(panel => slab.lay_flat(panel)))
  if found[0][1].bevels.is_empty() { return }
  is_kink_cut = (found[1] + found[2]).any(edge => not edge.bevels.is_empty())
  expect warnings(panels).filter(pair => is_kink_cut or pair.contains("shelf")) == []
}

test "facets that lose their miter to a shelf are warned of each other, and not of the shelf" (
  placement: Placement,
) {
  // The shelf is drawn so far into the kink that it fills the notch there.
  facets = [facet("below", -60.0, -3.0, -200.0, -3.0), facet("above", -45.0, -3.0, -3.0, 200.0)]
  expect placed_warnings([moved(shelf, vec3(3.0, 0.0, 0.0))] + facets, placement)
    == ["above/below", "below/above"]
}

test "a shelf that gets no bevel at a kink gets a warning, though a facet is beveled" (
  placement: Placement,
) {
  // The lower facet reaches 3 mm up the shelf's edge, and the upper doesn't touch it.
  below = facet("below", -45.0, -18.0, -200.0, -15.0)
  foot = each(-15.0, -60.0)  // The two are mitered, or else the upper runs past.
  above = moved(facet("above", each(0.0, -10.0), -15.0, foot, 200.0), vec3(3.0, 0.0, 0.0))
  expect placed_warnings([shelf, below, above], placement) == ["shelf/below"]
}

test "a shelf that's a millimeter clear of a mitered kink is warned of both facets" (
  placement: Placement,
) {
  facets = [facet("below", 20.0, -9.0, -200.0, -9.0), facet("above", -20.0, -9.0, -9.0, 200.0)]
  expect placed_warnings([moved(shelf, vec3(-1.0, 0.0, 0.0))] + facets, placement)
    == ["shelf/above", "shelf/below"]
}

test "a shelf that's square to one facet gets no warning of the next" (placement: Placement) {
  panels = [
    shelf,
    facet("below", 0.0, 0.0, -200.0, 0.0),
    facet("above", each(-30.0, 30.0), 0.0, 0.0, 200.0),
  ]
  expect placed_warnings(panels, placement) == []
}

test "a shelf that only touches a square facet's foot still gets its warning" (
  placement: Placement,
) {
  panels = [shelf, facet("below", 30.0, 0.0, -200.0, 0.0), facet("above", 0.0, 0.0, 0.0, 200.0)]
  clear = panels[1..].map(panel => moved(panel, vec3(1.0, 0.0, 0.0)))
  expect placed_warnings([shelf] + clear, placement) == ["shelf/below"]
}

test "a front's bevel against a top doesn't excuse a rail below that top" (placement: Placement) {
  top = Panel { ..moved(rectangle("top", 700.0, 300.0), vec3(0.0, 0.0, 18.0)), thickness: 18.0 }
  front = facet("front", 30.0, 0.0, -200.0, 0.0)
  expect placed_warnings([top, front], placement) == []
  expect placed_warnings([top, front, moved(shelf, vec3(-1.0, 0.0, 0.0))], placement)
    == ["shelf/front"]
}

test "a lining's bevel at another joint doesn't excuse a shelf" (placement: Placement) {
  sole = moved(rectangle("sole", 900.0, 300.0), vec3(0.0, 0.0, -200.0))
  post = block("post", vec3(400.0, 0.0, 200.0), vec3(484.5, 300.0, 400.0), 0)
  panels = [moved(shelf, vec3(-1.0, 0.0, 0.0)), lining(30.0), each(sole, post)]
  expect placed_warnings(panels, placement).filter(pair => pair.starts_with("shelf"))
    == ["shelf/lining"]
}

// The lining at 30 degrees, cut down to fingers that stand this far apart and cross the shelf.
fn comb(fingers: Int, width: F64, space: F64) -> Panel {
  var corners: List<(F64, F64)> = [(-200.0, 0.0)]
  for finger in 0..fingers {
    from = 20.0 + F64(finger) * (width + space)
    corners.extend([(-100.0, from), (100.0, from), (100.0, from + width), (-100.0, from + width)])
  }

  corners.push((-200.0, 300.0))
  flat = Panel { ..level("lining", corners), thickness: 12.0 }
  moved(turned(flat, vec3(0.0, 1.0, 0.0), -120.0), vec3(600.0, 0.0, 0.0))
}

type Fingers = Int where 1 <= it <= 8
type Millimeters = Int where 1 <= it <= 15

test "a joint that's beveled in many stretches gets no warning for their ends" (
  fingers: Fingers,
  width: Millimeters,
  space: Millimeters,
  placement: Placement,
) {
  expect placed_warnings([shelf, comb(fingers, F64(width), F64(space))], placement) == []
}

test "stretches with no bevel add up to one warning" (placement: Placement) {
  (fingers, expected) = each((1, 0), (2, 1), (8, 1))
  panels = [moved(shelf, vec3(-1.0, 0.0, 0.0)), comb(fingers, 4.0, 20.0)]
  expect placed_warnings(panels, placement).size == expected
}

test "a beveled batten gets no warning for its other edge" (placement: Placement) {
  // It's drawn poking 18 mm into the lining, which leaves its other edge a millimeter clear.
  batten = moved(rectangle("batten", 19.0, 300.0), vec3(581.0, 0.0, 0.0))
  expect placed_warnings([batten, facet("lining", 45.0, -18.0, -200.0, 200.0)], placement) == []
}

test "a bevel at a shelf's other end doesn't excuse this one" (placement: Placement) {
  far = moved(
    mirrored(facet("far", 30.0, 0.0, -200.0, 200.0), vec3(1.0, 0.0, 0.0)),
    vec3(600.0, 0.0, 0.0),
  )
  expect placed_warnings([shelf, moved(lining(30.0), vec3(1.0, 0.0, 0.0)), far], placement)
    == ["shelf/lining"]
}

test "a bevel on one side of a slot doesn't excuse the other" (placement: Placement) {
  // The slot's far side is a millimeter clear of the lining's back.
  far = 619.0 + 12.0 * (2.0).sqrt()
  slotted = level("shelf", [
    (0.0, 0.0),
    (600.0, 0.0),
    (600.0, 400.0),
    (far, 400.0),
    (far, 0.0),
    (900.0, 0.0),
    (900.0, 500.0),
    (0.0, 500.0),
  ])
  expect placed_warnings([slotted, lining(45.0)], placement) == ["shelf/lining"]
}

test "warnings run from 0.5 to 85 degrees from square" (placement: Placement) {
  (size, count) = each((0.0, 0), (0.48, 0), (0.52, 1), (84.98, 1), (85.02, 0))
  panels = [Panel { ..shelf, hull_edges: [2] }, lining(each(-size, size))]
  expect placed_warnings(panels, placement).size == count
}

// A wall at 30 degrees, which is this wide and whose face is this far from the shelf.
fn clear_by(gap: F64, width: F64) -> Panel {
  leaning(30.0, x: 600.0 + gap / (30.0).to_radians().cos(), ys: (100.0, 100.0 + width))
}

test "a joint that's right at a limit stays on its side of it, however it's turned" (turn: u16) {
  hull = Panel { ..shelf, hull_edges: [2] }
  (other, count) = each(
    (clear_by(1.5, 100.0), 1),
    (clear_by(1.51, 100.0), 0),
    (clear_by(0.0, 7.0), 0),  // With 1.5 mm beyond each end, that's 10 mm.
    (clear_by(0.0, 7.01), 1),
    (lining(0.5), 1),
    (skewed(5.0), 1),
    (skewed(5.01), 0),
  )
  panels = [hull, other].map(panel => turned(panel, vec3(0.48, 0.6, 0.64), F64(turn)))
  expect warnings(panels).size == count
}

// The lining at 30 degrees, swung about the middle of the shelf's edge until that edge is this many
// degrees from parallel to its face.
fn skewed(degrees: F64) -> Panel {
  middle = vec3(600.0, 150.0, 0.0)
  up_its_face = vec3(-0.5, 0.0, (0.75).sqrt())
  moved(turned(moved(lining(30.0), -middle), up_its_face, degrees), middle)
}

test "a level panel that's 1.4 mm from a slanted edge's tip is found" {
  // Along the model's own axes, the boxes around these two don't meet.
  expect warnings([shelf, moved(facet("front", 30.0, 1.4, 1.4, 200.0), vec3(-200.0, 0.0, 0.0))])
    == ["front/shelf"]
}

test "turning a model changes no warning" (seed: u32) {
  var rng = random.new(seed)
  for _ in 0..20 {
    // These are walls of any slant and height, which pass through or near the shelf's edge 2.
    walls = List.filled_by(1 + rng.below(3), at => {
      (degrees, low) = (170.0 * rng.float() - 85.0, 40.0 * rng.float() - 35.0)
      drawn = facet("{at}", degrees, 22.0 * rng.float() - 20.0, low, low + 2.0 + 40.0 * rng.float())
      moved(drawn, vec3(0.0, 600.0 * rng.float() - 300.0, 0.0))
    })

    (panels, angle) = ([shelf] + walls, 360.0 * rng.float())
    expect warnings(panels.map(panel => turned(panel, vec3(0.48, 0.6, 0.64), angle)))
      == warnings(panels)
  }
}
