// Joints, and ways to read their bevels, for the tests of bevels, butts and miters.
import vectors { vec3 }
import ./bevels { Bevel, Joint }
import ./blank
import ./cut_list
import ./edges { Finish }
import ./fixtures {
  Placement, from_behind, leaning, level, model_of, moved, rectangle, shelf, teak, turned,
}
import ./model { Panel }
import ./probe { Stretch }
import ./slab { Slab }
import ./takeoff

// The finish of one edge of one panel, and its bevels' angles in whole degrees.
pub fn edge_of(panels: [Panel], at: Size, index: Size) -> (Finish, List<F64>) {
  slabs = panels.map(panel => slab.lay_flat(panel))
  treatment = edges.survey(slabs)[at][index]
  (treatment.finish, treatment.bevels.map(bevel => bevel.angle(slabs[at]).round()))
}

pub fn first_item(panels: [Panel]) -> cut_list.Item {
  takeoff.of(model_of(panels, teak(good_faces: 2, trim: 0.0)), 20.0).items[0]
}

pub fn first_length(panels: [Panel]) -> Int { blank.around(first_item(panels).wood, 0).length }

// The shelf's surface carries on from its edge 2, folded down by this angle.
pub fn folded(degrees: F64) -> Panel {
  moved(
    turned(rectangle("fold", 200.0, 300.0), vec3(0.0, 1.0, 0.0), degrees),
    vec3(600.0, 0.0, 0.0),
  )
}

// The ways to model two panels that make no difference to the joint.
pub data Drawing { placement: Placement, is_behind: [Bool; 2], is_swapped: Bool }

pub data Surveyed { slab: Slab, treatments: List<edges.Treatment> }

// Gives `check` the first panel and then the second, whichever order they were modeled in.
pub fn Drawing.survey(self, pair: [Panel], check: fn(Surveyed, Surveyed)) {
  drawn = List.filled_by(2, at => {
    @placement.of(if @is_behind[at] { from_behind(pair[at]) } else { pair[at] })
  })

  panels = if @is_swapped { drawn.reversed() } else { drawn }
  slabs = panels.map(panel => slab.lay_flat(panel))
  treatments = edges.survey(slabs)
  found = List.filled_by(2, at => Surveyed { slab: slabs[at], treatments: treatments[at] })
  if @is_swapped { check(found[1], found[0]) } else { check(found[0], found[1]) }
}

pub fn Surveyed.bevels(self) -> List<Bevel> { @treatments.flat_map(edge => edge.bevels) }

// Where a bevel is along the corner, and where its whole edge is, as ranges of y.
pub data Span { bevel: Stretch, edge: Stretch }

pub fn Surveyed.spans(self, drawing: Drawing) -> List<Span> {
  ruler = drawing.placement.of(level("ruler", [(0.0, 0.0), (0.0, 1e4)])).outline
  (zero, axis) = (slab.spatial(ruler[0]), (slab.spatial(ruler[1]) - slab.spatial(ruler[0])) / 1e4)
  var spans = List<Span>()
  for index, side in @slab.sides {
    for bevel in @treatments[index].bevels {
      ranges = [bevel.stretch, Stretch { from: 0.0, to: side.length() }].map(stretch => {
        ends = [stretch.from, stretch.to].map(distance => {
          (@slab.point_in_space(side.start + side.direction() * distance, 0.0) - zero).dot(axis)
        })

        Stretch { from: min(ends[0], ends[1]), to: max(ends[0], ends[1]) }
      })

      spans.push(Span { bevel: ranges[0], edge: ranges[1] })
    }
  }

  spans
}

pub type Slant = Int where 1 <= it <= 84

pub type Lean = Int where 1 <= it <= 60

// A leaning wall whose face crosses the middle of the shelf's edge, and runs between these heights.
pub fn leaning_between(degrees: F64, low: F64, high: F64) -> Panel {
  leaning(degrees, crossing: -9.0, heights: (low, high))
}

pub fn is_in_bay(stretch: Stretch, bay: Int) -> Bool {
  stretch.from < 100.0 * F64(bay) + 50.0 < stretch.to
}

// A leaning wall in two pieces, with a seam at this height. Its face crosses the shelf's edge at
// the height `crossing`.
pub fn seamed_wall(degrees: F64, seam: F64, crossing: F64) -> List<Panel> {
  [
    leaning(degrees, "below", crossing: crossing, heights: (-200.0, seam)),
    leaning(degrees, "above", crossing: crossing, heights: (seam, 200.0)),
  ]
}

// A wall like `leaning`'s, whose face crosses the shelf's edge at a height of `crossing`. In each
// 100 mm of the edge, it runs between one pair of heights.
pub fn stepped_wall(degrees: F64, crossing: F64, heights: [(F64, F64)]) -> Panel {
  var (foot, top) = (List<(F64, F64)>(), List<(F64, F64)>())
  for bay, (low, high) in heights {
    for y in [100.0 * F64(bay), 100.0 * F64(bay + 1)] {
      foot.push((y, low))
      top.push((y, high))
    }
  }

  var corners = foot + top.reversed()
  corners.dedup()
  lean = degrees.to_radians().tan()
  Panel {
    ..leaning(degrees),
    outline: corners.map(((y, z)) => [600.0 - (z - crossing) * lean, y, z]),
    facing: [-1.0, 0.0, -lean],
  }
}

// The joint and the whole millimeters of each bevel on the shelf's edge 2.
pub fn stretches_against(wall: Panel) -> List<(Joint, F64, F64)> {
  edges.survey([shelf, wall].map(panel => slab.lay_flat(panel)))[0][1].bevels.map(bevel => {
    (bevel.joint, bevel.stretch.from.round(), bevel.stretch.to.round())
  })
}
