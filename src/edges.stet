// Decides which edges show, by looking at what each one stands against.
import ./outline { Segment, negligible }
import ./probe
import ./slab { Slab, Spatial, touch }

pub type Finish = shown | hidden | hull

// An edge is probed at this many depths, spread evenly from one face to the other.
const depths_per_edge = 9

// Returns the finish of each side of each slab.
pub fn survey(slabs: [Slab]) -> List<List<Finish>> {
  neighbors = find_neighbors(slabs)
  List.filled_by(slabs.size, at => {
    List.filled_by(slabs[at].sides.size, index => finish_of(slabs[at], index, slabs, neighbors[at]))
  })
}

fn finish_of(slab: Slab, index: Size, slabs: [Slab], neighbors: [Size]) -> Finish {
  number = slab.edge_number(index)
  if slab.panel.hull_edges.has(number) { return :hull }
  if slab.panel.hidden_edges.has(number) { return :hidden }
  if slab.panel.opens { return :shown }
  fixed = neighbors.filter(other => not slabs[other].panel.opens)
  if is_covered(slab, slab.sides[index], slabs, fixed) { :hidden } else { :shown }
}

// Several panels may each cover a part of the edge's length or of its thickness.
fn is_covered(slab: Slab, side: Segment, slabs: [Slab], neighbors: [Size]) -> Bool {
  // Probes go in pairs, so that they can't both fall into a seam between two neighbors.
  seam = min(touch, slab.thickness() / 2.0)
  spacing = (slab.thickness() - seam) / F64(depths_per_edge - 1)
  for step in 0..depths_per_edge {
    upper = probe.beside(slab, side, touch + negligible, spacing * F64(step))
    lower = probe.beside(slab, side, touch + negligible, spacing * F64(step) + seam)
    wood = neighbors.flat_map(other => upper.inside(slabs[other]) + lower.inside(slabs[other]))
    if not upper.is_covered_by(wood) { return false }
  }

  true
}

// A box along the model's axes.
data Region { low: Spatial, high: Spatial }

fn Region.meets(self, other: Region) -> Bool {
  (low, high) = (@low.max(other.low), @high.min(other.high))
  low.x <= high.x and low.y <= high.y and low.z <= high.z
}

// Holds a slab and all that could touch it.
fn region_around(slab: Slab) -> Region {
  var low = slab.point_in_space(slab.sides[0].start, 0.0), high = low
  for side in slab.sides {
    for depth in [0.0, slab.thickness()] {
      low = low.min(slab.point_in_space(side.start, depth))
      high = high.max(slab.point_in_space(side.start, depth))
    }
  }

  Region { low: low - touch, high: high + touch }
}

// For each slab, the others that are near enough to matter.
fn find_neighbors(slabs: [Slab]) -> List<List<Size>> {
  regions = slabs.map(slab => region_around(slab))
  var neighbors = List.filled(slabs.size, List<Size>())
  for at, region in regions {
    for earlier in 0..at {
      if region.meets(regions[earlier]) {
        neighbors[at].push(earlier)
        neighbors[earlier].push(at)
      }
    }
  }

  neighbors
}
