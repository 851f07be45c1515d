// Takes each of a model's panels through laying flat, finding its edges and adding allowances.
import ./allowances { Allowances }
import ./cut_list { Item }
import ./edges { Treatment }
import ./model { Allowance, Model }
import ./part
import ./slab { Slab }

// Each list has an entry for each panel, in the model's order.
pub data Takeoff { slabs: List<Slab>, treatments: List<List<Treatment>>, items: List<Item> }

pub fn of(cabinet: Model, hull_allowance: Allowance) -> Takeoff {
  claim if succeeds {
    result.items.size == cabinet.panels.size
      and every at in 0..result.items.size { result.items[at].id == cabinet.panels[at].id }
  }

  slabs = cabinet.panels.map(panel => slab.lay_flat(panel))
  treatments = edges.survey(slabs)
  var items = List<Item>()
  for at, panel in cabinet.panels {
    material = cabinet.material_of(panel)
    allowed = Allowances { trim: material.trim, hull: hull_allowance }
    items.push(Item {
      id: panel.id,
      part: part.measure(slabs[at], material, treatments[at]),
      wood: allowed.wood_for(slabs[at], treatments[at]).map(corner => part.point(corner)),
    })
  }

  Takeoff { slabs, treatments, items }
}
