// These tests run the real main on a simulated machine.
import server/scenarios { CommandResult, run_command }

const shelf = """
  \{"id": "shelf", "material": "teak", "thickness": 18, "facing": [0, 0, 1], "grain": [1, 0, 0],
   "outline": [[0, 0, 0], [600, 0, 0], [600, 300, 0], [0, 300, 0]]}
  """

fn model_of(panels: Str) -> Text {
  `{"materials": {"teak": {"good_faces": 1, "trim": 3}}, "panels": [` + panels + "]}"
}

fn with_tool(scene: fn()) {
  scenarios.run(main, autostart: false, files: [("shelf.json", model_of(shelf))], scene)
}

fn refusal(message: Str) -> CommandResult {
  CommandResult { exit_code: 1, stderr: "cutlist: {message}\n" }
}

// Runs the command on the shelf, with one piece of its text replaced.
fn run_changed(from: Str, to: Str) -> CommandResult {
  run_command("-", input: model_of(shelf).replace(from, to))
}

test "a model is read from a file or from standard input" with scenarios {
  with_tool(() => {
    expected = CommandResult { stdout: "1 of 594 x 294\n" }
    expect run_command("shelf.json") == expected
    expect run_command("-", input: model_of(shelf)) == expected
  })
}

test "a missing file or a wrong option exits with 2" with scenarios {
  with_tool(() => {
    expect run_command("x")
      == CommandResult { exit_code: 2, stderr: "cutlist: \"x\": no such file or folder\n" }
    expect run_command("shelf.json --turn").exit_code == 2
  })
}

test "a mistake in the model is named, and nothing is listed" with scenarios {
  with_tool(() => {
    expect run_command("-", input: model_of("{shelf}, {shelf}"))
      == refusal(`panel "shelf": another panel has the same id`)
    expect run_changed(`"material": "teak"`, `"material": "oak"`)
      == refusal(`panel "shelf": its material, "oak", isn't in materials`)
    expect run_changed("18", "0") == refusal(`"panels[0].thickness": must be from 0.01 to 1000`)
    expect run_changed("shelf", "a;b")
      == refusal(`"panels[0].id": can't be blank or have a semicolon`)
    expect run_changed("600", "1e300")
      == refusal(`"panels[0].outline[1][0]": must be from -1000000 to 1000000`)
    expect run_changed(`"grain": [1, 0, 0],`, "") == refusal(`"panels[0].grain": is needed`)
    expect run_changed(`"id"`, `"hull": [1], "id"`) == refusal(
      `"panels[0]": line 1: the name at column 67 isn't allowed here. Did you mean hull_edges?`
    )
  })
}
