// Decides which edges show, by looking at what each one stands against.
import ./bevels { Bevel }
import ./faces { Beveled, Face, Faces }
import ./model { Panel }
import ./outline { negligible }
import ./probe { Probe, Stretch }
import ./proximity
import ./slab { Ring, Slab, touch }

pub type Finish = shown | hidden | hull

pub data Treatment { finish: Finish, bevels: List<Bevel> }

// An edge is probed at this many depths, spread evenly from one face to the other.
const depths_per_edge = 9

// The lists have an entry for each slab, and `faces` then has one for each of its sides.
data Assembly { slabs: [Slab], neighbors: [List<Size>], faces: [List<Faces>] }

// Returns the treatment of each side of each slab.
pub fn survey(slabs: [Slab]) -> List<List<Treatment>> {
  proved require every slab in slabs {
    slab.is_sound() and slab.cutouts.size == slab.panel.cutouts.size
  }

  claim result.size == slabs.size
  claim every at, slab in slabs { keeps_marks(slab, result[at]) }

  neighbors = proximity.neighbors_of(slabs)

  // Bevels come first, since they change the edges next to them, and what those can hide.
  found = bevels.find(slabs, neighbors)
  cut = faces.of_all(slabs, found)
  assembly = Assembly { slabs, neighbors, faces: cut }
  List.filled_by(slabs.size, at => {
    List.filled_by(slabs[at].sides.size, index => {
      Treatment { finish: assembly.finish_of(at, index), bevels: found[at][index] }
    })
  })
}

// Each side is treated as the model marks its edge. What's left to the geometry is whether a fixed
// panel's unmarked edge is hidden or shown, and the bevels of an edge that isn't on the hull.
pub spec fn keeps_marks(slab: Slab, treatments: [Treatment]) -> Bool {
  treatments.size == slab.sides.size
    and slab.cutouts.size == slab.panel.cutouts.size
    and keeps_marks_around(slab.outline, false, slab.panel, treatments)
    and every at, ring in slab.cutouts {
      keeps_marks_around(ring, slab.panel.cutouts[at].hidden, slab.panel, treatments)
    }
}

spec fn keeps_marks_around(
  ring: Ring,
  is_hidden: Bool,
  panel: Panel,
  treatments: [Treatment],
) -> Bool {
  ring.to <= treatments.size and every index in ring.from..ring.to {
    treatment = treatments[index]
    number = if ring.is_reversed { ring.from + ring.to - index } else { index + 1 }
    if panel.hull_edges.has(number) {
      treatment.finish == :hull and treatment.bevels.size == 0
    } else if is_hidden or panel.hidden_edges.has(number) {
      treatment.finish == :hidden
    } else {
      treatment.finish == :shown or (treatment.finish == :hidden and not panel.opens)
    }
  }
}

fn Assembly.finish_of(self, at: Size, index: Size) -> Finish {
  slab = @slabs[at]
  if slab.is_on_hull(index) { return :hull }
  if slab.is_marked_hidden(index) { return :hidden }
  if not slab.panel.opens and @is_covered(at, index) { :hidden } else { :shown }
}

// Several panels may each cover a part of the edge's length or of its thickness.
fn Assembly.is_covered(self, at: Size, index: Size) -> Bool {
  (slab, cut) = (@slabs[at], @faces[at][index])
  fixed = @neighbors[at].filter(other => not @slabs[other].panel.opens)
  var beveled = List<Stretch>()
  for Beveled { bevel, face } in cut.beveled {
    if not fixed.has(bevel.other) { continue }
    if not @is_bevel_covered(bevel, slab, face, fixed) { return false }
    beveled.push(cut.square.along_probe(face.stretch))
  }

  @is_covered_throughout(slab, cut.square, fixed, beveled)
}

fn Assembly.is_bevel_covered(self, bevel: Bevel, slab: Slab, face: Face, fixed: [Size]) -> Bool {
  match bevel.joint {
    // Both are cut at one angle, so the thicker has the wider face. A bevel on the next edge may
    // make this one longer than its partner, though.
    :miter => slab.thickness() <= @slabs[bevel.other].thickness() + touch
      and not @faces_cutout(slab, face, fixed, [])
      and (not face.is_next_to_bevel()
        or @is_covered_throughout(slab, face, fixed, [face.along_probe(bevel.stretch)]))
    :butt => @is_covered_throughout(slab, face, fixed, [])
  }
}

// Whether a face is against wood at every depth, apart from the stretches of its probes that are
// known to be covered.
fn Assembly.is_covered_throughout(
  self,
  slab: Slab,
  face: Face,
  fixed: [Size],
  known: [Stretch],
) -> Bool {
  edge = face.probe(slab, 0.0, 0.0)
  if edge.is_covered_by(known) { return true }

  // A short piece of an edge may be cut away altogether. That doesn't hide it if it's in open air.
  var is_touched = not (face.is_square() and known.is_empty())
  spacing = (slab.thickness() - seam_for(slab)) / F64(depths_per_edge - 1)
  for step in 0..depths_per_edge {
    depth = spacing * F64(step)
    wood = @wood_at(depth, slab, face, fixed)
    if not wood.is_empty() { is_touched = true }
    if not edge.is_covered_by(wood + spared_at(depth, slab, face, known)) { return false }
  }

  is_touched and not @faces_cutout(slab, face, fixed, known)
}

// Probes go in pairs this far apart, so that they can't both fall into a seam between neighbors.
fn seam_for(slab: Slab) -> F64 { min(touch, slab.thickness() / 2.0) }

// Where either of the pair of probes from this depth is in wood.
fn Assembly.wood_at(self, depth: F64, slab: Slab, face: Face, fixed: [Size]) -> List<Stretch> {
  var wood = List<Stretch>()
  for other in fixed {
    for reach in reaches_into(@slabs[other]) {
      for each in [depth, depth + seam_for(slab)] {
        wood.append(@wood_along(face.probe(slab, reach, each), other))
      }
    }
  }

  wood
}

// Where that pair needs no wood: what's known to be covered, and what's been cut away.
fn spared_at(depth: F64, slab: Slab, face: Face, known: [Stretch]) -> List<Stretch> {
  face.cut_away(depth) + face.cut_away(depth + seam_for(slab)) + known
}

// Whether an edge shows through a cutout that nothing fills. A small one can lie between the usual
// depths, so each is probed at its own middle.
fn Assembly.faces_cutout(self, slab: Slab, face: Face, fixed: [Size], known: [Stretch]) -> Bool {
  (thickness, seam) = (slab.thickness(), seam_for(slab))
  (front, back) = (face.probe(slab, 0.0, 0.0), face.probe(slab, 0.0, thickness))
  for other in fixed {
    pierced = @slabs[other]
    for ring in pierced.cutouts {
      sides = pierced.sides_of(ring)
      share = front.share_to_middle(back, pierced, sides) else continue
      depth = share * thickness - seam / 2.0
      if not (0.0 <= depth <= thickness - seam) { continue }  // It only grazes the face.

      open = reaches_into(pierced).flat_map(reach => {
        face.probe(slab, reach, depth + seam / 2.0).inside_of(sides, pierced, 0.0)
      })

      if open.is_empty() { continue }
      covered = @wood_at(depth, slab, face, fixed) + spared_at(depth, slab, face, known)
      bare = probe.without(open, covered)
      if bare.any(stretch => stretch.length() > touch) { return true }
    }
  }

  false
}

// How far beyond an edge to look for a slab that touches it. One probe would pass behind a veneer.
fn reaches_into(slab: Slab) -> List<F64> {
  count = (2.0 * touch / slab.thickness()).ceil().to_int(1, 100) else panic("it's 0.01 mm or more")
  List.filled_by(count, at => (touch + negligible) * F64(at + 1) / F64(count))
}

// Where a probe is inside one slab, including what its bevels add.
fn Assembly.wood_along(self, line: Probe, at: Size) -> List<Stretch> {
  line.inside(@slabs[at]) + faces.wedges_along(line, @slabs[at], @faces[at])
}
