import vectors { vec3 }
import ./fixtures { Placement, level, mirrored, model_of, rectangle, stacked, teak }
import ./model { Panel }
import ./takeoff

// Stacks the panels well apart, so that every edge shows.
fn lines_of(panels: [Panel], good_faces: model.GoodFaces = 1) -> List<Line> {
  make(takeoff.of(model_of(stacked(panels), teak(good_faces, trim: 0.0)), 20.0).items, 0)
}

type Kind = shelf | left_wedge | right_wedge | cross_grained_shelf

fn Kind.panel(self) -> Panel {
  wedge = level("wedge", [(0.0, 0.0), (500.0, 0.0), (0.0, 200.0)])
  match self {
    :shelf => rectangle("shelf", 600.0, 300.0)
    :left_wedge => wedge
    :right_wedge => mirrored(wedge, vec3(0.0, 1.0, 0.0))
    :cross_grained_shelf => rectangle("shelf", 300.0, 600.0)
  }
}

test "each kind of panel gets one line, in the model's order" (kinds: List<Kind>) {
  distinct = Set.of(kinds).keys()
  lines = lines_of(kinds.map(kind => kind.panel()))
  expect lines.map(line => kinds[line.members[0]]) == distinct
  for at, kind in distinct {
    (length, width, image): (Int, Int, Kind?) = match kind {
      :shelf => (600, 300, none)
      :left_wedge => (500, 200, :right_wedge)
      :right_wedge => (500, 200, :left_wedge)
      :cross_grained_shelf => (300, 600, none)
    }

    expect lines[at].quantity() == kinds.count(other => other == kind)
    expect lines[at].blank == Blank { length, width }
    expect lines[at].mirror == distinct.find_where(other => other == image)
  }
}

test "with two good faces, a mirrored pair is one line" {
  expect lines_of([Kind.left_wedge.panel(), Kind.right_wedge.panel()], 2)
    == [Line { members: [0, 1], blank: Blank { length: 500, width: 200 }, mirror: none }]
}

test "a blank suits the largest on its line, and small differences don't add up" {
  lines = lines_of([600.0, 600.2, 600.4].map(length => rectangle("shelf", length, 300.0)))
  expect lines.map(line => (line.quantity(), line.blank.length)) == [(2, 601), (1, 601)]
}

// Its top edge is off center by `skew`, so its mirror image is the one with the opposite skew.
fn trapezoid(skew: F64, is_end_for_end: Bool = false) -> Panel {
  Panel {
    ..level("a", [(0.0, 0.0), (600.0, 0.0), (500.0 + skew, 300.0), (100.0 + skew, 300.0)]),
    grain: [if is_end_for_end { -1.0 } else { 1.0 }, 0.0, 0.0],
  }
}

test "a mirrored pair doesn't share a line just because each is close to its first panel" {
  panels = each(
    [trapezoid(0.0), trapezoid(0.2), trapezoid(-0.2)],
    [trapezoid(0.2), trapezoid(0.0), trapezoid(0.1, is_end_for_end: true)],
  )
  expect lines_of(panels).map(line => line.quantity()) == [2, 1]
  expect lines_of(panels, 2).map(line => line.quantity()) == [3]
}

// Its hull edge bulges by 20 mm, and is drawn as 50 short edges.
fn curved_end() -> Panel {
  curve = List.filled_by(51, at => {
    share = F64(at) / 50.0
    (500.0 + 80.0 * share + 20.0 * (180.0 * share).to_radians().sin(), 600.0 * share)
  })

  Panel {
    ..level("end", [(0.0, 0.0)] + curve + [(0.0, 600.0)]),
    hull_edges: List.filled_by(50, at => at + 2),
  }
}

test "curved ends share a line, and are linked to their mirror image" {
  elsewhere = Placement { roll: 0, pitch: 0, yaw: 20, x: 0, y: 0, z: 0 }
  image = mirrored(curved_end(), vec3(1.0, 0.0, 0.0))
  lines = lines_of([curved_end(), elsewhere.of(curved_end()), image])
  expect lines.map(line => (line.quantity(), line.mirror)) == [(2, 1), (1, 0)]
}

test "a corner a third of the way along a sloping edge doesn't split a line" {
  plain = level("a", [(0.0, 0.0), (600.0, 0.0), (500.0, 300.0), (0.0, 300.0)])
  var split = copy plain
  split.outline.insert(2, [566.67, 100.0, 0.0])
  expect lines_of([plain, split]).size == 1
}

// The blank for unlipped panels that share a line, from a sheet of 2440 by 1220.
fn blank_on_sheet(panels: [Panel], margin: Tenths) -> Blank {
  cabinet = model_of(stacked(panels), teak(trim: 0.0, sheet: [2440, 1220]))
  lines = make(takeoff.of(cabinet, 20.0).items, margin)
  expect lines.size == 1
  lines[0].blank
}

test "a part is compared with its sheet to the nearest 0.1 mm, each way by itself" {
  (length, listed_length) = each((2429.0, 2439), (2430.1, 2440), (2440.04, 2440), (2440.06, 2451))
  (width, listed_width) = each((1209.0, 1219), (1210.1, 1220), (1220.04, 1220), (1220.06, 1231))
  expect blank_on_sheet([rectangle("a", length, width)], 50)
    == Blank { length: listed_length, width: listed_width }
}

test "any one panel that's larger than the sheet keeps its line's margin" {
  var panels = List.filled(3, rectangle("a", 2440.0, 1220.0))
  panels[each(0..3)] = rectangle("b", 2440.1, 1220.0)
  expect blank_on_sheet(panels, 50) == Blank { length: 2451, width: 1220 }
}

test "none of a hull allowance is given up to fit a sheet" {
  (width, listed) = each((1200.0, 1220), (1200.1, 1231), (1210.0, 1240), (1220.0, 1250))
  on_hull = Panel { ..rectangle("a", 1900.0, width), hull_edges: [3] }
  expect blank_on_sheet([on_hull], 50) == Blank { length: 1910, width: listed }
}
