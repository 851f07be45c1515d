// A part is a panel as the workshop sees it: flat, measured, and no longer anywhere in the boat.
import ./edges { Finish, Treatment }
import ./model
import ./outline { Flat, Segment }
import ./slab { Slab }

// Tenths of a millimeter. The range is well beyond what the model's own limits can reach.
pub type Tenths = Int where -100_000_000 <= it <= 100_000_000

pub type Hundredths = Decimal(2)

// Two measurements may differ by 0.2 mm, since a model's numbers are rounded.
pub const tolerance = 2

pub data Point { x: Tenths, y: Tenths }
pub data Edge { start: Point, end: Point, finish: Finish, bevels: List<Slope> }

// A stretch of an edge that's beveled, and how far each face reaches beyond the edge there.
pub data Slope { start: Point, end: Point, front: Tenths, back: Tenths }

// What a part is cut from.
pub data Stock { material: Text, thickness: Hundredths, good_faces: model.GoodFaces }

// As in a slab, the good face is up, x runs along the grain and the edges run counterclockwise.
pub data Part { stock: Stock, length: Tenths, width: Tenths, edges: List<Edge> }

pub fn tenths(millimeters: F64) -> Tenths {
  claim is_nearest(result, millimeters)

  (millimeters * 10.0).round().to_int(-100_000_000, 100_000_000)
    else panic("the model's limits keep a length in range")
}

pub fn point(flat: Flat) -> Point {
  claim result.is_at(flat)

  Point { x: tenths(flat.x), y: tenths(flat.y) }
}

pub fn measure(slab: Slab, material: model.Material, treatments: [Treatment]) -> Part {
  proved require treatments.size == slab.sides.size
  claim result.stock.is_for(slab.panel, material)
  claim result.is_treated_as(treatments)

  thickness =
    Hundredths.from_float(slab.thickness(), :half_up) else panic("a thickness is in range")
  edges = List.filled_by(slab.sides.size, index => edge_of(slab.sides[index], treatments[index]))
  Part {
    stock: Stock { material: slab.panel.material, thickness, good_faces: material.good_faces },
    length: tenths(slab.size().x),
    width: tenths(slab.size().y),
    edges: without_false_corners(edges),
  }
}

fn edge_of(side: Segment, treatment: Treatment) -> Edge {
  claim result.is_treated_as(treatment)

  bevels = treatment.bevels.map(bevel => Slope {
    start: point(side.start + side.direction() * bevel.stretch.from),
    end: point(side.start + side.direction() * bevel.stretch.to),
    front: tenths(bevel.front),
    back: tenths(bevel.back),
  })

  Edge { start: point(side.start), end: point(side.end), finish: treatment.finish, bevels }
}

// A model may have a corner partway along a straight edge, which makes no difference to the part.
fn without_false_corners(edges: [Edge]) -> List<Edge> {
  claim has_work_of(result, edges) and has_work_of(edges, result)

  // A beveled edge is never joined to another.
  claim result.filter(edge => edge.bevels.size > 0) == edges.filter(edge => edge.bevels.size > 0)

  var joined = List<Edge>()
  for at, edge in edges {
    invariant joined.filter(each => each.bevels.size > 0)
      == edges[..at].filter(each => each.bevels.size > 0)

    if joined.last() is some(last) and last.runs_on_into(edge) {
      joined[joined.size - 1].end = edge.end
    } else {
      joined.push(edge)
    }
  }

  if joined.size > 1 and joined[joined.size - 1].runs_on_into(joined[0]) {
    joined[0].start = joined.remove(joined.size - 1).start
  }

  joined
}

fn Edge.runs_on_into(self, next: Edge) -> Bool {
  (x, y) = (@end.x - @start.x, @end.y - @start.y)
  (next_x, next_y) = (next.end.x - next.start.x, next.end.y - next.start.y)
  is_straight = x * next_y == y * next_x and x * next_x + y * next_y > 0
  is_straight and @finish == next.finish and @bevels.is_empty() and next.bevels.is_empty()
}

// The rest of this file says what measuring has to mean.

pub spec fn Stock.is_for(self, panel: model.Panel, material: model.Material) -> Bool {
  @material == panel.material
    and @good_faces == material.good_faces
    and Hundredths.from_float(panel.thickness, :half_up) == @thickness
}

// No side's finish or bevel is lost, and none is made up.
pub spec fn Part.is_treated_as(self, treatments: [Treatment]) -> Bool {
  (every treatment in treatments {
    any edge in @edges { edge.is_treated_as(treatment) }
  })
    and every edge in @edges {
      any treatment in treatments { edge.is_treated_as(treatment) }
    }
}

spec fn Edge.is_treated_as(self, treatment: Treatment) -> Bool {
  @finish == treatment.finish
    and @bevels.size == treatment.bevels.size
    and every at, bevel in treatment.bevels {
      is_nearest(@bevels[at].front, bevel.front) and is_nearest(@bevels[at].back, bevel.back)
    }
}

// Each of the others has an edge here with its finish and its bevels.
spec fn has_work_of(edges: [Edge], others: [Edge]) -> Bool {
  every other in others {
    any edge in edges { edge.finish == other.finish and edge.bevels == other.bevels }
  }
}

pub spec fn Point.is_at(self, flat: Flat) -> Bool {
  is_nearest(@x, flat.x) and is_nearest(@y, flat.y)
}

spec fn is_nearest(measured: Tenths, millimeters: F64) -> Bool {
  opaque

  (F64(measured) - millimeters * 10.0).abs() <= 0.501
}
