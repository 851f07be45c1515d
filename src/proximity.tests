import random
import ./fixtures { leaning, shelf }

// A boat full of square carcasses would be slow if each panel were compared with many others.
test "a square joint doesn't make neighbors of panels that are well clear of it" {
  panels = [shelf, leaning(0.0), leaning(0.0, x: 700.0)]
  expect neighbors_of(panels.map(panel => slab.lay_flat(panel))) == [[1], [0], []]
}

// The corners are on a small grid, so that many regions only just meet.
test "sweeping finds the regions that comparing every pair does" (seed: u32) {
  var rng = random.new(seed)
  regions = List.filled_by(rng.below(30), _ => {
    low = vec3(F64(rng.below(8)), F64(rng.below(8)), F64(rng.below(8)))
    Region { low, high: low + vec3(F64(rng.below(5)), F64(rng.below(5)), F64(rng.below(5))) }
  })

  for at, found in overlaps_among(regions) {
    expect found == List
      .filled_by(regions.size, other => other)
      .filter(other => other != at and regions[at].meets(regions[other]))
  }
}
