// Takes each of a model's panels through laying flat, finding its edges and adding allowances.
import ./allowances { Allowances }
import ./cut_list { Item }
import ./cutouts
import ./edges { Treatment }
import ./model { Allowance, Material, Model, Panel }
import ./outline { Bounds, Flat }
import ./part
import ./sawing
import ./slab { Slab }
import ./slants { Slant }

// Each list has an entry for each panel, in the model's order.
pub data Takeoff {
  slabs: List<Slab>,
  treatments: List<List<Treatment>>,
  slants: List<List<Slant>>,
  items: List<Item>,
  sawn: List<List<Bounds?>>,  // The box to saw for each cutout, if there's anything to saw.
}

pub fn of(cabinet: Model, hull_allowance: Allowance) -> Takeoff {
  claim if succeeds {
    result.items.size == cabinet.panels.size
      and every at in 0..result.items.size { result.items[at].id == cabinet.panels[at].id }
  }

  // Each entry comes from its own panel and that panel's material.
  claim if succeeds {
    result.slabs.size == cabinet.panels.size
      and result.treatments.size == cabinet.panels.size
      and every at, panel in cabinet.panels {
        (flat, treatments) = (result.slabs[at], result.treatments[at])
        is_laid_flat(flat, panel)
          and edges.keeps_marks(flat, treatments)
          and cabinet.materials.get(panel.material) is some(material)
          and is_taken_from(result.items[at], flat, treatments, material, hull_allowance)
      }
  }

  slabs = cabinet.panels.map(panel => slab.lay_flat(panel))
  for flat in slabs { cutouts.check_places(flat) }
  treatments = edges.survey(slabs)
  var items = List<Item>(), sawn = List<List<Bounds?>>()
  for at, panel in cabinet.panels {
    (flat, material) = (slabs[at], cabinet.material_of(panel))
    allowed = Allowances { trim: material.trim, hull: hull_allowance }
    items.push(item_of(flat, treatments[at], material, allowed))
    sawn.push(flat.cutouts.map(ring => sawing.box_for(flat, ring, treatments[at], allowed)))
  }

  Takeoff { slants: slants.find(slabs, treatments), slabs, treatments, items, sawn }
}

fn item_of(flat: Slab, treatments: [Treatment], material: Material, allowed: Allowances) -> Item {
  proved require flat.is_sound(), treatments.size == flat.sides.size
  proved require identical(allowed.trim, material.trim)
  claim if succeeds {
    result.id == flat.panel.id and is_taken_from(result, flat, treatments, material, allowed.hull)
  }

  cutouts.check_wood(flat, treatments, allowed)
  wood = allowed.wood_for(flat, treatments)
  Item {
    id: flat.panel.id,
    part: part.measure(flat, material, treatments),
    wood: wood.map(corner => part.point(corner)),
  }
}

spec fn is_laid_flat(flat: Slab, panel: Panel) -> Bool {
  identical(flat.panel, panel)
    and flat.follows_grain()
    and flat.is_good_face_up()
    and flat.has_outline_of_panel()
    and flat.has_cutouts_of_panel()
}

// The item has the panel's stock and edges, and enough wood for its material's trim and the hull.
spec fn is_taken_from(
  item: Item,
  flat: Slab,
  treatments: [Treatment],
  material: Material,
  hull: Allowance,
) -> Bool {
  opaque

  item.part.stock.is_for(flat.panel, material)
    and item.part.has_edges_of(flat, treatments)
    and any exact: List<Flat> {
      Allowances { trim: material.trim, hull }.is_enough(exact, flat, treatments)
        and exact.size == item.wood.size
        and every at, corner in item.wood { corner.is_at(exact[at]) }
    }
}
