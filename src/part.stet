// A part is a panel as the workshop sees it: flat, measured, and no longer anywhere in the boat.
import ./bevels { Bevel }
import ./edges { Finish, Treatment }
import ./model
import ./outline { Flat, Segment, nearly_parallel, negligible }
import ./probe { Stretch }
import ./slab { Ring, Slab, touch }

// Tenths of a millimeter. The range is well beyond what the model's own limits can reach.
pub type Tenths = Int where -100_000_000 <= it <= 100_000_000

pub type Hundredths = Decimal(2)

// Two measurements may differ by 0.2 mm, since a model's numbers are rounded.
pub const tolerance = 2

pub data Point { x: Tenths, y: Tenths }
pub data Edge { start: Point, end: Point, finish: Finish, bevels: List<Slope> }

// A stretch of an edge that's beveled, and how far each face reaches beyond the edge there. It runs
// on across any hairline gap to the next stretch that has the same bevel.
pub data Slope { start: Point, end: Point, front: Tenths, back: Tenths }

// What a part is cut from.
pub data Stock {
  material: Text,
  thickness: Hundredths,
  good_faces: model.GoodFaces,
  sheet: model.Sheet?,
}

// As in a slab, the good face is up, x runs along the grain and each edge has the wood on its left.
pub data Part {
  stock: Stock,
  length: Tenths,
  width: Tenths,
  edges: List<Edge>,  // These are the outline's.
  cutouts: List<List<Edge>>,
}

pub fn tenths(millimeters: F64) -> Tenths {
  claim is_nearest(result, millimeters)

  (millimeters * 10.0).round().to_int(-100_000_000, 100_000_000)
    else panic("the model's limits keep a length in range")
}

pub fn point(flat: Flat) -> Point {
  claim result.is_at(flat)

  Point { x: tenths(flat.x), y: tenths(flat.y) }
}

pub fn measure(slab: Slab, material: model.Material, treatments: [Treatment]) -> Part {
  proved require slab.has_rings_in_order(), treatments.size == slab.sides.size
  claim result.stock.is_for(slab.panel, material)
  claim result.has_edges_of(slab, treatments)

  thickness =
    Hundredths.from_float(slab.thickness(), :half_up) else panic("a thickness is in range")
  Part {
    stock: Stock {
      material: slab.panel.material,
      thickness,
      good_faces: material.good_faces,
      sheet: material.sheet,
    },
    length: tenths(slab.size().x),
    width: tenths(slab.size().y),
    edges: edges_around(slab.outline, slab, treatments),
    cutouts: slab.cutouts.map(ring => edges_around(ring, slab, treatments)),
  }
}

fn edges_around(ring: Ring, slab: Slab, treatments: [Treatment]) -> List<Edge> {
  proved require ring.from <= ring.to <= slab.sides.size == treatments.size
  claim are_edges_of(result, ring, slab, treatments)

  List.filled_by(ring.to - ring.from, at => edge_of(ring.from + at, ring, slab, treatments))
}

fn edge_of(index: Size, ring: Ring, slab: Slab, treatments: [Treatment]) -> Edge {
  proved require index < slab.sides.size == treatments.size
  claim result.is_at(slab.sides[index]) and result.is_treated_as(treatments[index])

  (side, treatment) = (slab.sides[index], treatments[index])
  bevels = treatment.bevels.map(bevel => {
    var stretch = bevel.stretch
    for near in [-1, 0, 1].map(steps => ring.around(index, steps)) {
      for other in treatments[near].bevels {
        bridge(edit stretch, side, bevel, slab.sides[near], other)
      }
    }

    Slope {
      start: point(side.at(stretch.from)),
      end: point(side.at(stretch.to)),
      front: tenths(bevel.front),
      back: tenths(bevel.back),
    }
  })

  Edge { start: point(side.start), end: point(side.end), finish: treatment.finish, bevels }
}

// Carries a bevel's stretch along its side toward another bevel, if they touch and are cut the
// same. The other is on `next`, which may be the same side.
fn bridge(edit stretch: Stretch, side: Segment, bevel: Bevel, next: Segment, other: Bevel) {
  is_same = (tenths(bevel.front) - tenths(other.front)).abs() <= tolerance
    and (tenths(bevel.back) - tenths(other.back)).abs() <= tolerance
  if not is_same or next.direction().dot(side.direction()) <= nearly_parallel { return }

  before = (side.at(bevel.stretch.from) - next.at(other.stretch.to)).length()
  after = (next.at(other.stretch.from) - side.at(bevel.stretch.to)).length()
  if before <= touch + negligible {
    stretch.from = min(stretch.from, max(bevel.stretch.from - before, 0.0))
  }

  if after <= touch + negligible {
    stretch.to = max(stretch.to, min(bevel.stretch.to + after, side.length()))
  }
}

// The rest of this file says what measuring has to mean.

pub spec fn Stock.is_for(self, panel: model.Panel, material: model.Material) -> Bool {
  @material == panel.material
    and @good_faces == material.good_faces
    and @sheet == material.sheet
    and Hundredths.from_float(panel.thickness, :half_up) == @thickness
}

pub spec fn Part.has_edges_of(self, slab: Slab, treatments: [Treatment]) -> Bool {
  are_edges_of(@edges, slab.outline, slab, treatments)
    and @cutouts.size == slab.cutouts.size
    and every at, ring in slab.cutouts { are_edges_of(@cutouts[at], ring, slab, treatments) }
}

// Each of the ring's sides is an edge, in the same place, with that side's finish and bevels.
spec fn are_edges_of(edges: [Edge], ring: Ring, slab: Slab, treatments: [Treatment]) -> Bool {
  ring.to <= slab.sides.size == treatments.size
    and edges.size == ring.to - ring.from
    and every at, edge in edges {
      edge.is_at(slab.sides[ring.from + at]) and edge.is_treated_as(treatments[ring.from + at])
    }
}

spec fn Edge.is_at(self, side: Segment) -> Bool {
  @start.is_at(side.start) and @end.is_at(side.end)
}

spec fn Edge.is_treated_as(self, treatment: Treatment) -> Bool {
  @finish == treatment.finish
    and @bevels.size == treatment.bevels.size
    and every at, bevel in treatment.bevels {
      is_nearest(@bevels[at].front, bevel.front) and is_nearest(@bevels[at].back, bevel.back)
    }
}

pub spec fn Point.is_at(self, flat: Flat) -> Bool {
  is_nearest(@x, flat.x) and is_nearest(@y, flat.y)
}

spec fn is_nearest(measured: Tenths, millimeters: F64) -> Bool {
  opaque

  (F64(measured) - millimeters * 10.0).abs() <= 0.501
}
