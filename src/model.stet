// The model as it's written in JSON, and what can be wrong with one. Lengths are in millimeters.
import json { Json }
import system

// A kilometer is far beyond any yacht, and keeps every sum of lengths far from overflow.
pub type Coordinate = F64 where -1e6 <= it <= 1e6, "must be from -1000000 to 1000000"
pub type Triple = [Coordinate; 3]
pub type Thickness = F64 where 0.01 <= it <= 1000.0, "must be from 0.01 to 1000"
pub type Allowance = F64 where 0.0 <= it <= 1000.0, "must be from 0 to 1000"
pub type GoodFaces = Int where 1 <= it <= 2
pub type SheetSize = Int where 1 <= it <= 100_000, "must be from 1 to 100000"

// The length, which runs along the grain, and then the width.
pub type Sheet = [SheetSize; 2]

// The list separates ids with bars.
pub type Id = Text where not it.is_blank() and not it.has('|'), "can't be blank or contain |"

pub data Model { materials: Map<Text, Material>, panels: List<Panel> }

pub data Material {
  good_faces: GoodFaces,
  trim: Allowance,  // The thickness of the lipping on an edge that shows.
  sheet: Sheet? = none,
}

pub data Panel {
  id: Id,
  material: Text,
  thickness: Thickness,
  outline: List<Triple>,  // The good face's corners, in order around it.
  facing: Triple,         // Points out of the good face. The thickness lies behind it.
  grain: Triple,
  hull_edges: List<Int> = [],
  hidden_edges: List<Int> = [],  // These stand against something that isn't modeled.
  opens: Bool = false,           // A door or a lid, which hides nothing once it's open.
  cutouts: List<Cutout> = [],
}

// An opening that goes right through a panel. Its edges are numbered on from those before it.
pub data Cutout {
  outline: List<Triple>,
  hidden: Bool = false,  // This marks all of its edges.
}

Model is Json
Material is Json { null_is_none = false }

pub type Problem =
  | repeated_id
  | unknown_material(Text)
  | no_area
  | not_flat
  | empty_edge(Int)
  | crosses_itself
  | unclear_facing
  | unclear_grain
  | no_such_edge(Int)
  | all_trim
  | in_cutout(number: Int, Problem)
  | unreadable(Text)
  | off_face
  | cutout_on_hull(Int)
  | not_inside
  | overlaps
  | thin_wood(own: Int, other: Int)

pub data BadPanel { id: Text, problem: Problem }

fn Problem.message(self) -> Text {
  match self {
    :repeated_id => "another panel has the same id"
    :unknown_material(name) => "its material, {json.quote(name)}, isn't in materials"
    :no_area => "its outline encloses no area, or crosses itself"
    :not_flat => "its corners aren't in one plane"
    :empty_edge(number) => "edge {number} has no length"
    :crosses_itself => "its outline crosses or touches itself"
    :unclear_facing => "facing has to point out of one of its faces"
    :unclear_grain => "grain has to run along its face"
    :no_such_edge(number) => "it has no edge {number}"
    :all_trim => "its trim leaves no wood"
    :in_cutout(number, problem) => "cutout {number}: {problem.message()}"
    :unreadable(reason) => reason
    :off_face => "it's over 0.5 mm off the good face"
    :cutout_on_hull(number) => "its edge {number} can't be in hull_edges"
    :not_inside => "it isn't inside the panel's outline"
    :overlaps => "it touches or overlaps an earlier cutout, or one is within the other"
    :thin_wood(own, other) => "it leaves under 1 mm of wood between edges {other} and {own}"
  }
}

pub BadPanel is Shown {
  fn text(self) -> LogLine {
    system.unquoted_line("panel {json.quote(@id)}: {@problem.message()}")
  }
}

// An unknown field is refused, since a misspelled one would silently change the list.
pub fn read(source: [u8]) -> Model {
  model = json.decode_strict<Model>(source, accepts_non_finite: false) catch e {
    if bad_cutout(source, e) is some(named) { fail named }
    fail e
  }

  var ids = Set<Text>()
  for panel in model.panels {
    if ids.has(panel.id) { panel.refuse(:repeated_id) }
    ids.add(panel.id)
    _ = model.material_of(panel)
  }

  model
}

// Names the panel and the cutout, if the mistake is at a path such as panels[0].cutouts[1].outline.
fn bad_cutout(source: [u8], mistake: json.Error) -> BadPanel? {
  (panel, rest) = (try mistake.path.strip_prefix("panels[")).cut_text("].cutouts[")
  at = try (try rest).cut(']').0.to_int()
  document = json.parse(source) catch _ { return none }
  id = try document.at("panels").item(try panel.to_int()).at("id").as_text()
  BadPanel { id, problem: :in_cutout(at + 1, :unreadable("{mistake}")) }
}

pub fn Model.material_of(self, panel: Panel) -> Material {
  @materials.get(panel.material) else panel.refuse(:unknown_material(panel.material))
}

pub fn Panel.refuse(self, take problem: Problem) -> never { fail BadPanel { id: @id, problem } }

// `at` is the cutout's position in `cutouts`.
pub fn Panel.refuse_cutout(self, at: Size, take problem: Problem) -> never {
  @refuse(:in_cutout(at + 1, problem))
}
