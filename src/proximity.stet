// Finds which slabs are near one another, without comparing every pair.
import vectors { vec3 }
import ./bevels
import ./slab { Slab, Spatial, touch }

// A box along the model's axes.
data Region { low: Spatial, high: Spatial }

fn Region.meets(self, other: Region) -> Bool {
  (low, high) = (@low.max(other.low), @high.min(other.high))
  low.x <= high.x and low.y <= high.y and low.z <= high.z
}

// Holds a slab, wood that reaches this far beyond it, and all that could touch either.
fn region_around(slab: Slab, reach: F64) -> Region {
  var low = slab.point_in_space(slab.sides[0].start, 0.0), high = low
  for side in slab.sides {
    for depth in [0.0, slab.thickness()] {
      low = low.min(slab.point_in_space(side.start, depth))
      high = high.max(slab.point_in_space(side.start, depth))
    }
  }

  margin = vec3(1.0, 1.0, 1.0) * (reach + touch)
  Region { low: low - margin, high: high + margin }
}

// For each slab, the others that are near enough to matter. Only a slab that touches it can give it
// a bevel, but that bevel may then reach others.
pub fn neighbors_of(slabs: [Slab]) -> List<List<Size>> {
  touching = overlaps_among(slabs.map(slab => region_around(slab, 0.0)))
  overlaps_among(List.filled_by(slabs.size, at => {
    reaches = touching[at].map(other => bevels.farthest_reach(slabs[at], slabs[other]))
    region_around(slabs[at], reaches.max() else 0.0)
  }))
}

// For each slab, the others that may be within this gap of it, in the model's order.
pub fn slabs_within(gap: F64, slabs: [Slab]) -> List<List<Size>> {
  overlaps_among(slabs.map(slab => region_around(slab, gap / 2.0)))
}

// For each region, the others that it meets, in order.
fn overlaps_among(regions: [Region]) -> List<List<Size>> {
  // They're swept along a diagonal, since a model may be a row or a stack along any one axis.
  var swept = List.filled_by(regions.size, at => (at, regions[at]))
  swept.sort_by(each => along_diagonal(each.1.low))
  var others = List.filled(regions.size, List<Size>())
  for position, (at, region) in swept {
    rest = swept[position + 1..]
    count = rest.partition_point(each => along_diagonal(each.1.low) <= along_diagonal(region.high))
    for (later, theirs) in rest[..count] {
      if region.meets(theirs) {
        others[at].push(later)
        others[later].push(at)
      }
    }
  }

  for edit found in others { found.sort() }
  others
}

fn along_diagonal(point: Spatial) -> F64 { point.x + point.y + point.z }
