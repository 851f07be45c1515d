import random
import vectors { vec3 }
import ./bevels { Joint }
import ./edges { Finish }
import ./fixtures {
  Placement, block, from_behind, leaning, level, mirrored, moved, rectangle, shelf, turned,
}
import ./joints { Drawing, Lean, Slant, edge_of, first_length, folded }
import ./model { Panel }

test "outlines that meet at a corner are mitered at half its angle" (placement: Placement) {
  degrees = each(-120.0, -90.0, -30.0, 4.0, 30.0, 90.0, 120.0)
  panels = [shelf, folded(degrees)].map(panel => placement.of(panel))
  expect edge_of(panels, 0, 1) == (:hidden, [-degrees / 2.0])
  expect edge_of(panels, 1, 3) == (:hidden, [-degrees / 2.0])
  for index in [0, 2, 3] { expect edge_of(panels, 0, index) == (:shown, []) }
}

test "an inside miter needs more wood, and an outside one doesn't" {
  expect first_length([shelf, folded(90.0)]) == 600
  expect first_length([shelf, folded(-90.0)]) == 618
}

test "panels that overlap at a corner are mitered, whichever face is the good one" {
  expect edge_of([shelf, from_behind(folded(90.0))], 0, 1) == (:hidden, [-45.0])
  expect edge_of([from_behind(shelf), folded(90.0)], 0, 2) == (:hidden, [45.0])
}

test "a flush butt joint isn't a miter, whichever face is the good one" (placement: Placement) {
  side = block("side", vec3(600.0, 0.0, -200.0), vec3(618.0, 300.0, 0.0), 0)
  panels = [each(shelf, from_behind(shelf)), each(side, from_behind(side))].map(
    panel => placement.of(panel)
  )
  treatments = edges.survey(panels.map(panel => slab.lay_flat(panel))).join([])
  expect treatments.all(treatment => treatment.bevels.is_empty())
  expect treatments.count(treatment => treatment.finish == :hidden) == 1
}

test "panels in one plane, glued face to face or joined by a post aren't mitered" {
  expect edge_of([shelf, folded(0.0)], 0, 1) == (:hidden, [])
  expect edge_of([shelf, moved(shelf, vec3(0.0, 0.0, 18.0))], 0, 1) == (:shown, [])
  post = block("post", vec3(600.0, 0.0, -18.0), vec3(618.0, 300.0, 0.0), 2)
  expect edge_of([shelf, folded(-90.0), post], 0, 1) == (:hidden, [])
}

test "panels that leave a V open between their good faces are mitered" (placement: Placement) {
  panels = [shelf, folded(-30.0)].map(panel => placement.of(from_behind(panel)))
  expect edge_of(panels, 0, 2) == (:hidden, [-15.0])
  expect first_length(panels) == 605  // 18 mm of thickness at 15 degrees adds 4.8 mm.
}

test "a back face that only touches another panel's corner at a right angle isn't mitered" {
  expect edge_of([shelf, from_behind(folded(-90.0))], 0, 1) == (:shown, [])
}

test "a miter shows where it's wider than its partner" (placement: Placement) {
  degrees = each(-90.0, -30.0, 30.0, 90.0)
  panels = [shelf, Panel { ..folded(degrees), thickness: 6.0 }].map(panel => placement.of(panel))
  expect edge_of(panels, 0, 1) == (:shown, [-degrees / 2.0])
  expect edge_of(panels, 1, 3) == (:hidden, [-degrees / 2.0])
}

test "a miter's partner may be up to half a millimeter thinner" {
  (thickness, finish) = each((17.6, Finish.hidden), (17.4, Finish.shown))
  expect edge_of([shelf, Panel { ..folded(30.0), thickness }], 0, 1) == (finish, [-15.0])
}

test "outlines make a miter only if they're within half a millimeter" {
  expect edge_of([shelf, moved(folded(30.0), vec3(0.4, 0.0, 0.0))], 0, 1).1 == [-15.0]
  expect edge_of([shelf, moved(folded(30.0), vec3(0.0, 0.0, 0.7))], 0, 1).1 == []
}

test "back faces that touch at a sharp inside corner are mitered" {
  expect edge_of([from_behind(shelf), from_behind(folded(-120.0))], 0, 2) == (:hidden, [-60.0])
}

test "only a fixed panel that fills most of the notch takes a miter's place" {
  post = block("post", vec3(600.0, 0.0, -18.0), vec3(618.0, 300.0, 0.0), 2)
  third = each(
    Panel { ..post, opens: true },
    block("short post", vec3(600.0, 0.0, -18.0), vec3(618.0, 100.0, 0.0), 2),
    moved(shelf, vec3(0.0, 0.0, -18.0)),
  )
  expect edge_of([shelf, folded(-90.0), third], 0, 1).1 == [45.0]
}

test "a post that's a millimeter clear of one panel still takes the miter's place on both" {
  post = block("post", vec3(601.0, 0.0, -18.0), vec3(619.0, 300.0, 0.0), 2)
  expect edge_of([shelf, folded(-90.0), post], 0, 1) == (:shown, [])
  expect edge_of([shelf, folded(-90.0), post], 1, 3).1 == []
}

test "a miter is cut on both of its panels or on neither" (seed: u32) {
  var rng = random.new(seed)
  for _ in 0..20 {
    // They all have an edge on or near the line of the shelf's edge 2.
    others = List.filled_by(2 + rng.below(2), at => {
      panel = Panel {
        ..folded(360.0 * rng.float()),
        id: "{at}",
        thickness: 3.0 + 22.0 * rng.float(),
      }

      offset = vec3(2.0 * rng.float() - 1.0, 400.0 * rng.float() - 200.0, 0.0)
      hinged = if rng.below(2) == 0 {
        panel
      } else {
        moved(panel, slab.spatial(panel.facing) * panel.thickness)
      }

      if at == 0 or rng.below(2) == 0 { hinged } else { moved(hinged, offset) }
    })

    partners = edges.survey(([shelf] + others).map(panel => slab.lay_flat(panel))).map(found => {
      found
        .flat_map(edge => edge.bevels)
        .filter(bevel => bevel.joint == :miter)
        .map(miter => miter.other)
    })

    for at, own in partners { expect own.all(other => partners[other].has(at)) }
  }
}

// Its edge 2 runs up to y = 300, and its edge 3 then slopes away by this angle.
fn shouldered(degrees: F64) -> Panel {
  (x, y) = (600.0 - 200.0 * degrees.to_radians().sin(), 300.0 + 200.0 * degrees.to_radians().cos())
  level("shelf", [(0.0, 0.0), (600.0, 0.0), (600.0, 300.0), (x, y), (0.0, y)])
}

test "a sloping side isn't mitered where its tip grazes the end of a miter" {
  expect edge_of([shouldered(20.0), moved(folded(-90.0), vec3(0.0, 0.7, 0.0))], 0, 2)
    == (:shown, [])
}

type Overshoot = Int where 0 <= it <= 200  // In tenths of a millimeter.

test "only the edges that run along a corner are mitered" (
  shoulder: Slant,
  fold: Slant,
  overshoot: Overshoot,
  drawing: Drawing,
) {
  partner =
    moved(folded(each(-2.0, 2.0) * (F64(fold) + 0.5)), vec3(0.0, F64(overshoot) / 10.0, 0.0))
  drawing.survey([shouldered(F64(shoulder)), partner], (first, second) => {
    for each_panel in [first, second] {
      miters = each_panel.bevels().filter(bevel => bevel.joint == :miter)
      expect miters.map(miter => (miter.stretch.length() * 10.0).round()) == [F64(3000 - overshoot)]
    }
  })
}

test "a miter gets no butt beside it where its partner only slopes away" (
  shoulder: Lean,
  fold: Lean,
  drawing: Drawing,
) {
  wider = moved(
    turned(rectangle("fold", 200.0, 400.0), vec3(0.0, 1.0, 0.0), F64(fold) + 5.0),
    vec3(600.0, 0.0, 0.0),
  )
  pair = [
    Panel { ..shouldered(F64(shoulder)), thickness: 12.0 },
    Panel { ..wider, thickness: 25.0 },
  ]
  drawing.survey(pair, (first, second) => {
    expect (first.bevels() + second.bevels()).map(bevel => bevel.joint)
      == [Joint.miter, Joint.miter]
  })
}

test "thin panels whose faces both meet at a slight fold are both mitered" {
  // The good face of one carries on as the back of the other, and their other faces meet too.
  thin = Panel { ..shelf, thickness: 4.0 }
  fold = from_behind(Panel { ..folded(6.0), thickness: 4.0 })
  upright = block("upright", vec3(599.0, 0.0, -100.0), vec3(617.0, 300.0, 0.0), 0)
  found = edges.survey([thin, fold, upright].map(panel => slab.lay_flat(panel)))
  for (own, other) in [(0, 1), (1, 0)] {
    expect found[own]
      .flat_map(edge => edge.bevels)
      .any(bevel => bevel.other == other and bevel.joint == :miter)
  }
}

// A 300 mm wide panel whose edge 2 is at x = 600. Behind a rail of this width along that edge, it
// has a cutout or a notch. It may also have an ear that runs past that edge, beside the joint.
fn railed(id: Str, rail: F64, edit rng: random.Rng) -> Panel {
  (from, to, end) = (10.0 + 100.0 * rng.float(), 290.0 - 100.0 * rng.float(), 600.0 - rail)
  ear: List<(F64, F64)> = [(600.0, 300.0), (1500.0, 300.0), (1500.0, 400.0), (0.0, 400.0)]
  around = [(0.0, 0.0), (600.0, 0.0)]
    + if rng.below(3) == 0 { ear } else { [(600.0, 300.0), (0.0, 300.0)] }
  match rng.below(3) {
    0 => level(id, around)
    1 => fixtures.pierced(level(id, around), fixtures.box((100.0, end), (from, to)))
    else => level(id, around + [(0.0, to), (end, to), (end, from), (0.0, from)])
  }
}

// The rails end just where the inner faces meet.
test "two panels are mitered once along a corner, whatever other edges end there" (
  seed: u32,
  drawing: Drawing,
) {
  var rng = random.new(seed)
  degrees = each(90.0, 89.0, 60.0, 120.0)
  rail = 18.0 * (degrees / 2.0).to_radians().tan()
  first = railed("first", rail, edit rng)
  hinged = moved(railed("second", rail, edit rng), vec3(-600.0, 0.0, 0.0))
  second = moved(
    turned(mirrored(hinged, vec3(1.0, 0.0, 0.0)), vec3(0.0, 1.0, 0.0), degrees),
    vec3(600.0, 0.0, 0.0),
  )

  drawing.survey([first, second], (one, other) => {
    for found in [one, other] {
      edge = found.slab.sides_in_model_order()[1]
      miters = found.bevels().filter(bevel => bevel.joint == :miter)
      expect miters.map(miter => miter.stretch.length().round()) == [300.0]
      expect found.treatments[edge] == edges.Treatment { finish: :hidden, bevels: miters }
    }
  })
}

test "a top that's narrower than a front's opening is mitered at the front's edge" (
  drawing: Drawing,
) {
  opening = fixtures.box((18.0, 400.0), (-50.0, 350.0))
  front = fixtures.pierced(level("front", fixtures.box((0.0, 500.0), (-100.0, 400.0))), opening)
  hung = moved(turned(front, vec3(0.0, 1.0, 0.0), 90.0), vec3(600.0, 0.0, 0.0))
  drawing.survey([shelf, hung], (top, found) => {
    expect (top.bevels().size, found.bevels().size) == (1, 1)
    expect found.treatments[4..].all(edge => edge.finish == :shown and edge.bevels.is_empty())
  })
}

test "a strip that only fills a corner is mitered at the good faces" (placement: Placement) {
  strip = turned(rectangle("strip", 18.0, 300.0), vec3(0.0, 1.0, 0.0), 90.0)
  named = Panel { ..moved(strip, vec3(600.0, 0.0, 0.0)), id: each("apron", "strip") }
  panels = [shelf, named].map(panel => placement.of(panel))
  expect edge_of(panels, 0, 1) == (:hidden, [-45.0])
  expect (edge_of(panels, 1, 3).1, edge_of(panels, 1, 1).1) == ([-45.0], [])
}

test "a very short piece of an edge isn't mitered to an edge that passes through its face" {
  split = level("shelf", [(0.0, 0.0), (600.0, 0.0), (600.0, 299.4), (600.0, 300.0), (0.0, 300.0)])

  // The wall is square to the shelf, and its sloping edge crosses the middle of that piece.
  corners: List<model.Triple> = [
    [600.0, 0.0, -100.0],
    [600.0, 199.7, -100.0],
    [600.0, 399.7, 100.0],
    [600.0, 0.0, 100.0],
  ]
  wall = Panel { ..leaning(0.0), outline: corners, facing: [-1.0, 0.0, 0.0] }
  expect edge_of([split, wall], 0, 2).1 == []
}
