// Writes the cut list as CSV, and the notes on bevels, slanted joints and oversize blanks.
import csv
import json
import ./bevels { Bevel }
import ./blank { Blank }
import ./cut_list { Item, Line }
import ./model { Sheet }
import ./outline { Bounds }
import ./part { Edge, Part, Point, Tenths }
import ./slab { touch }
import ./takeoff { Takeoff }

// The sides of a blank that lies good face up, with its grain pointing to the right.
type Side = bottom | right | top | left

const list_columns: List<Text> = [
  "label", "quantity", "material", "thickness", "blank_length", "blank_width", "finished_length",
  "finished_width", "shape", "shown_edges", "hull_edges", "beveled_edges", "mirror_of", "panels",
]

// The model comes from someone else, so none of its names may run as a spreadsheet's formula.
fn new_writer() -> csv.Writer { csv.Writer.for_people(',', line_ending: :lf) }

pub fn list(items: [Item], lines: [Line]) -> Text {
  var writer = new_writer()
  writer.write_row(list_columns)
  for at, line in lines {
    first = items[line.members[0]].part
    writer.write_row([
      label(at),
      "{line.quantity()}",
      first.stock.material,
      first.stock.thickness.text().without_trailing_zeros(),
      "{line.blank.length}",
      "{line.blank.width}",
      millimeters(first.length),
      millimeters(first.width),
      shape_of(first),
      sides_where(first, edge => edge.finish == :shown),
      sides_where(first, edge => edge.finish == :hull),
      sides_where(first, edge => not edge.bevels.is_empty()),
      line.mirror.map(other => label(other)) else "",
      line.members.map(member => items[member].id).join(" | "),
    ])
  }

  writer.take_text()
}

// Each panel's line, and its position in the model, in the order that the list names them.
fn panels_in_order(lines: [Line]) -> List<(Size, Size)> {
  var panels = List<(Size, Size)>()
  for at, line in lines {
    for member in line.members { panels.push((at, member)) }
  }

  panels
}

const edge_columns: List<Text> = [
  "label", "panel", "edge", "from_x", "from_y", "to_x", "to_y", "finish", "beveled",
]

// Every edge of every panel as it lies flat, which is what's needed to mark out a shaped part.
pub fn edge_table(found: Takeoff, lines: [Line]) -> Text {
  var writer = new_writer()
  writer.write_row(edge_columns)
  for (line, member) in panels_in_order(lines) {
    slab = found.slabs[member]
    for index in slab.sides_in_model_order() {
      side = slab.sides[index]
      (from, to) = if slab.is_reversed(index) {
        (side.end, side.start)
      } else {
        (side.start, side.end)
      }

      treatment = found.treatments[member][index]
      writer.write_row([
        label(line),
        slab.panel.id,
        "{slab.edge_number(index)}",
        rounded(from.x),
        rounded(from.y),
        rounded(to.x),
        rounded(to.y),
        treatment.finish.name,
        if treatment.bevels.is_empty() { "no" } else { "yes" },
      ])
    }
  }

  writer.take_text()
}

const cutout_columns: List<Text> = [
  "label", "panel", "cutout", "shape", "x", "y", "length", "width", "sawn_x", "sawn_y",
  "sawn_length", "sawn_width",
]

// Every cutout of every panel as it lies flat, both finished and as it's sawn.
pub fn cutout_table(found: Takeoff, lines: [Line]) -> Text {
  var writer = new_writer()
  writer.write_row(cutout_columns)
  for (line, member) in panels_in_order(lines) {
    slab = found.slabs[member]
    for position, ring in slab.cutouts {
      finished = outline.bounds_of(slab.sides_of(ring))

      // A cutout's edges run clockwise, so they're turned around to be judged as an outline's.
      edges = found.items[member].part.cutouts[position].map(edge => {
        Edge { ..edge, start: edge.end, end: edge.start }
      })

      shape = shape_within(part.point(finished.low), part.point(finished.high), edges)
      names: List<Text> = [label(line), slab.panel.id, "{position + 1}", shape]
      writer.write_row(names + box_cells(finished) + box_cells(found.sawn[member][position]))
    }
  }

  writer.take_text()
}

fn box_cells(box: Bounds?) -> List<Text> {
  known = box else return ["", "", "", ""]
  [known.low.x, known.low.y, known.size().x, known.size().y].map(number => rounded(number))
}

// The list gives every edge as square, so this has a sentence for each bevel.
pub fn bevel_notes(found: Takeoff, lines: [Line]) -> List<Text> {
  var notes = List<Text>()
  for (line, member) in panels_in_order(lines) {
    for index in found.slabs[member].sides_in_model_order() {
      for bevel in found.treatments[member][index].bevels {
        notes.push("{label(line)} {describe_bevel(found, member, index, bevel)}")
      }
    }
  }

  notes
}

fn describe_bevel(found: Takeoff, at: Size, index: Size, bevel: Bevel) -> Text {
  slab = found.slabs[at]
  angle = bevel.angle(slab)
  joint = match bevel.joint {
    :butt => "butts against"
    :miter => "is mitered to"
  }

  longer = if angle > 0.0 { "back" } else { "good" }
  var text = "{json.quote(slab.panel.id)} edge {slab.edge_number(index)} {joint} "
  text.add(
    "{json.quote(found.slabs[bevel.other].panel.id)} at {rounded(angle.abs())} degrees from square"
  )

  length = slab.sides[index].length()
  (from, to) = if slab.is_reversed(index) {
    (length - bevel.stretch.to, length - bevel.stretch.from)
  } else {
    (bevel.stretch.from, bevel.stretch.to)
  }

  if from > touch or to < length - touch {
    text.add(", from {rounded(from)} to {rounded(to)} mm along it")
  }

  text + ", with the {longer} face {rounded((bevel.back - bevel.front).abs())} mm longer"
}

// A sentence for each slanted joint that may need a bevel, but didn't get one.
pub fn warnings(found: Takeoff, lines: [Line]) -> List<Text> {
  var notes = List<Text>()
  for (line, member) in panels_in_order(lines) {
    slab = found.slabs[member]
    for slant in found.slants[member] {
      (id, other) = (json.quote(slab.panel.id), json.quote(found.slabs[slant.other].panel.id))
      notes.push(
        "{label(line)} {id} edge {slab.edge_number(slant.index)} meets {other} "
          + "at {rounded(slant.degrees)} degrees from square, "
          + "a slope of {rounded(slant.slope(slab))} mm across its thickness, but has no bevel"
      )
    }
  }

  notes
}

// A sentence for each line whose blank, as it's listed, is larger than its sheet.
pub fn oversize_notes(items: [Item], lines: [Line]) -> List<Text> {
  claim every at, line in lines {
    stock = items[line.members[0]].part.stock
    if stock.sheet is some(sheet) and is_larger(line.blank, sheet) {
      result.has(describe_oversize(at, line.blank, stock.material, sheet))
    }
  }

  // There's just one for each, and none for any other line.
  claim result.size == lines.count(line => {
    items[line.members[0]].part.stock.sheet is some(sheet) and is_larger(line.blank, sheet)
  })

  var notes = List<Text>()
  for at, line in lines {
    stock = items[line.members[0]].part.stock
    sheet = stock.sheet else continue
    if line.blank.length > sheet[0] or line.blank.width > sheet[1] {
      notes.push(describe_oversize(at, line.blank, stock.material, sheet))
    }
  }

  notes
}

spec fn is_larger(listed: Blank, sheet: Sheet) -> Bool {
  not (listed.length <= sheet[0] and listed.width <= sheet[1])
}

fn describe_oversize(line: Size, listed: Blank, material: Str, sheet: Sheet) -> Text {
  "{label(line)} is {listed.length} x {listed.width}, "
    + "but a sheet of {json.quote(material)} is {sheet[0]} x {sheet[1]}"
}

fn rounded(number: F64) -> Text { millimeters(part.tenths(number)) }

fn label(line: Size) -> Text { "P{line + 1}" }

fn millimeters(length: Tenths) -> Text { (F64(length) / 10.0).to_fixed(1).without_trailing_zeros() }

fn shape_of(measured: Part) -> Text {
  size = Point { x: measured.length, y: measured.width }
  shape = shape_within(Point { x: 0, y: 0 }, size, measured.edges)
  count = measured.cutouts.size
  match count {
    0 => shape
    1 => "{shape} with 1 cutout"
    else => "{shape} with {count} cutouts"
  }
}

// It's a rectangle if it fills the box between these corners, so that it needs no shaping.
fn shape_within(low: Point, high: Point, edges: [Edge]) -> Text {
  is_rectangle = edges.all(edge => {
    (start, end) = (edge.start, edge.end)
    match side_faced_by(edge) {
      :bottom => max(start.y, end.y) <= low.y + part.tolerance
      :right => min(start.x, end.x) >= high.x - part.tolerance
      :top => min(start.y, end.y) >= high.y - part.tolerance
      :left => max(start.x, end.x) <= low.x + part.tolerance
    }
  })

  if is_rectangle { "rectangle" } else { "shaped" }
}

// The side that an edge most nearly faces.
fn side_faced_by(edge: Edge) -> Side {
  (x, y) = (edge.end.x - edge.start.x, edge.end.y - edge.start.y)
  if x.abs() >= y.abs() {
    if x > 0 { :bottom } else { :top }
  } else {
    if y > 0 { :right } else { :left }
  }
}

fn sides_where(measured: Part, is_wanted: fn(Edge) -> Bool) -> Text {
  sides = measured.edges
    .filter(edge => edge.start != edge.end and is_wanted(edge))
    .map(edge => side_faced_by(edge))
  var names = Side.all.filter(side => sides.has(side)).map(side => side.name)
  if measured.cutouts.any(edges => edges.any(edge => is_wanted(edge))) { names.push("cutout") }
  names.join(" ")
}
