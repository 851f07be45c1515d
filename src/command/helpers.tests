// Runs the real main on a simulated machine, for this folder's tests and for main's own.
import json
import math { tau }
import random
import vectors { vec3 }
import server/scenarios { CommandResult, run_command }
import ../fixtures { Materials, any_star, level, model_of, moved, pierced, rectangle, teak }
import ../main
import ../model { Material, Panel }

// The shelf's model as it's written, for the mistakes that a Panel can't hold.
pub const shelf_json = `{"materials": {"teak": {"good_faces": 1, "trim": 3}}, "panels": [` + """
  \{"id": "shelf", "material": "teak", "thickness": 18, "facing": [0, 0, 1], "grain": [1, 0, 0],
   "outline": [[0, 0, 0], [600, 0, 0], [600, 300, 0], [0, 300, 0]]}]}
  """

pub fn listed(rows: [Str]) -> CommandResult {
  header = "label,quantity,material,thickness,blank_length,blank_width,finished_length,"
    + "finished_width,shape,shown_edges,hull_edges,beveled_edges,mirror_of,panels\n"
  CommandResult { stdout: header + rows.map(row => "{row}\n").join("") }
}

pub fn with_tool(scene: fn()) {
  scenarios.run(main.main, autostart: false, files: [("shelf.json", shelf_json)], scene)
}

pub fn run_on(
  panels: [Panel],
  arguments: Str = "-",
  materials: Materials = teak(),
) -> CommandResult {
  run_command(arguments, input: json.encode(model_of(panels, materials)))
}

pub const no_trim: Materials = teak(trim: 0.0)
pub const with_ply: Materials = teak() + [("ply", Material { good_faces: 2, trim: 2.0 })]

// All but the ply come in sheets.
pub const timber_yard: Materials = teak(sheet: [2440, 1220]) + [
  ("okoume", Material { good_faces: 2, trim: 2.0, sheet: [3100, 1530] }),
  ("iroko", Material { good_faces: 1, trim: 20.0, sheet: [2440, 1220] }),
  ("ply", Material { good_faces: 2, trim: 0.0 }),
]

pub fn locker_front(id: Str, material: Str, openings: [List<(F64, F64)>]) -> Panel {
  var front = Panel { ..rectangle(id, 900.0, 500.0), material, thickness: 12.0 }
  for corners in openings { front = pierced(front, corners) }
  front
}

pub fn expect_joint(panels: [Panel], rows: [Str], notes: [Text], checks: [Text] = []) {
  stderr = notes.map(note => "cutlist: bevel: {note}\n").join("")
    + checks
      .map(check => "cutlist: check: {check} across its thickness, but has no bevel\n")
      .join("")
  with_tool(() => {
    expect run_on(panels) == CommandResult { ..listed(rows), stderr }
  })
}

pub fn cutout_rows(rows: [Str]) -> CommandResult {
  header = "label,panel,cutout,shape,x,y,length,width,sawn_x,sawn_y,sawn_length,sawn_width\n"
  CommandResult { stdout: header + rows.map(row => "{row}\n").join("") }
}

// Half of the time this is 0, so that many joints are drawn exactly.
pub fn any_slip(edit rng: random.Rng, most: F64) -> F64 {
  if rng.below(2) == 0 { 0.0 } else { most * (2.0 * rng.float() - 1.0) }
}

// A level panel that ends near the y axis, in up to three bays that may step, slope or run past it.
pub fn any_end(edit rng: random.Rng, id: Str) -> Panel {
  var corners: List<(F64, F64)> = [(-400.0, 0.0)], y = 0.0
  for _ in 0..1 + rng.below(3) {
    reach = any_slip(edit rng, 4.0) + if rng.below(4) == 0 { 40.0 * rng.float() } else { 0.0 }
    if (corners[corners.size - 1].0 - reach).abs() > 0.1 { corners.push((reach, y)) }
    y += 5.0 + 30.0 * rng.float()
    corners.push((reach + any_slip(edit rng, 3.0), y))
  }

  corners.push((-400.0, y))
  thickness = 3.0 + 15.0 * rng.float()
  panel = Panel {
    ..level(id, corners),
    thickness,
    facing: [0.0, 0.0, if rng.below(2) == 0 { 1.0 } else { -1.0 }],
    hull_edges: if rng.below(6) == 0 { [2] } else { [] },
    hidden_edges: if rng.below(6) == 0 { [2] } else { [] },
    opens: rng.below(6) == 0,
  }

  moved(panel, vec3(0.0, any_slip(edit rng, 20.0), any_slip(edit rng, thickness)))
}

// A lopsided star of up to a meter, with its grain at any angle and one edge hidden.
pub fn any_design(edit rng: random.Rng) -> Panel {
  count = 4 + rng.below(6)
  corners = any_star(edit rng, count, 100.0, 500.0)
  grain = tau * rng.float()
  Panel {
    ..level("design", corners),
    material: if rng.below(2) == 0 { "one face" } else { "two faces" },
    grain: [grain.cos(), grain.sin(), 0.0],
    hidden_edges: [1 + rng.below(count)],
  }
}

pub fn whole(text: Str) -> Int { text.to_int() else panic("it's a whole number") }

pub fn oversize(line: Str) -> Text {
  "cutlist: oversize: {line}, but a sheet of \"teak\" is 2440 x 1220\n"
}
