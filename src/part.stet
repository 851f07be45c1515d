// A part is a panel as the workshop sees it: flat, measured, and no longer anywhere in the boat.
import ./edges { Finish, Treatment }
import ./model
import ./outline { Flat, Segment }
import ./slab { Slab }

// Tenths of a millimeter. The range is well beyond what the model's own limits can reach.
pub type Tenths = Int where -100_000_000 <= it <= 100_000_000

pub type Hundredths = Decimal(2)

// Two measurements may differ by 0.2 mm, since a model's numbers are rounded.
pub const tolerance = 2

pub data Point { x: Tenths, y: Tenths }
pub data Edge { start: Point, end: Point, finish: Finish, bevels: List<Slope> }

// A stretch of an edge that's beveled, and how far each face reaches beyond the edge there.
pub data Slope { start: Point, end: Point, front: Tenths, back: Tenths }

// What a part is cut from.
pub data Stock { material: Text, thickness: Hundredths, good_faces: model.GoodFaces }

// As in a slab, the good face is up, x runs along the grain and the edges run counterclockwise.
pub data Part { stock: Stock, length: Tenths, width: Tenths, edges: List<Edge> }

pub fn tenths(millimeters: F64) -> Tenths {
  claim is_nearest(result, millimeters)

  (millimeters * 10.0).round().to_int(-100_000_000, 100_000_000)
    else panic("the model's limits keep a length in range")
}

pub fn point(flat: Flat) -> Point {
  claim result.is_at(flat)

  Point { x: tenths(flat.x), y: tenths(flat.y) }
}

pub fn measure(slab: Slab, material: model.Material, treatments: [Treatment]) -> Part {
  proved require treatments.size == slab.sides.size
  claim result.stock.is_for(slab.panel, material)
  claim result.has_outline_of(slab) and result.is_treated_as(treatments)

  thickness =
    Hundredths.from_float(slab.thickness(), :half_up) else panic("a thickness is in range")
  Part {
    stock: Stock { material: slab.panel.material, thickness, good_faces: material.good_faces },
    length: tenths(slab.size().x),
    width: tenths(slab.size().y),
    edges: List.filled_by(slab.sides.size, index => edge_of(slab.sides[index], treatments[index])),
  }
}

fn edge_of(side: Segment, treatment: Treatment) -> Edge {
  claim result.is_at(side) and result.is_treated_as(treatment)

  bevels = treatment.bevels.map(bevel => Slope {
    start: point(side.start + side.direction() * bevel.stretch.from),
    end: point(side.start + side.direction() * bevel.stretch.to),
    front: tenths(bevel.front),
    back: tenths(bevel.back),
  })

  Edge { start: point(side.start), end: point(side.end), finish: treatment.finish, bevels }
}

// The rest of this file says what measuring has to mean.

pub spec fn Stock.is_for(self, panel: model.Panel, material: model.Material) -> Bool {
  @material == panel.material
    and @good_faces == material.good_faces
    and Hundredths.from_float(panel.thickness, :half_up) == @thickness
}

// Each side is an edge, in the same place.
pub spec fn Part.has_outline_of(self, slab: Slab) -> Bool {
  @edges.size == slab.sides.size and every at, side in slab.sides { @edges[at].is_at(side) }
}

spec fn Edge.is_at(self, side: Segment) -> Bool {
  @start.is_at(side.start) and @end.is_at(side.end)
}

// Each edge has its own side's finish and bevels.
pub spec fn Part.is_treated_as(self, treatments: [Treatment]) -> Bool {
  @edges.size == treatments.size
    and every at, treatment in treatments { @edges[at].is_treated_as(treatment) }
}

spec fn Edge.is_treated_as(self, treatment: Treatment) -> Bool {
  @finish == treatment.finish
    and @bevels.size == treatment.bevels.size
    and every at, bevel in treatment.bevels {
      is_nearest(@bevels[at].front, bevel.front) and is_nearest(@bevels[at].back, bevel.back)
    }
}

pub spec fn Point.is_at(self, flat: Flat) -> Bool {
  is_nearest(@x, flat.x) and is_nearest(@y, flat.y)
}

spec fn is_nearest(measured: Tenths, millimeters: F64) -> Bool {
  opaque

  (F64(measured) - millimeters * 10.0).abs() <= 0.501
}
