// Mistakes in a model, and how the command names them.
import vectors { vec3 }
import server/scenarios { CommandResult, run_command }
import ../fixtures { box, level, moved, pierced, rectangle, shelf, stacked, teak }
import ../model { Panel }
import ./helpers { listed, locker_front, run_on, shelf_json, with_tool }

fn refusal(message: Str) -> CommandResult {
  CommandResult { exit_code: 1, stderr: "cutlist: {message}\n" }
}

// Runs the command on the shelf, with one piece of its text replaced.
fn run_changed(from: Str, to: Str) -> CommandResult {
  run_command("-", input: shelf_json.replace(from, to))
}

test "a mistake in the model is named, and nothing is listed" with scenarios {
  with_tool(() => {
    expect run_on([shelf, shelf]) == refusal(`panel "shelf": another panel has the same id`)
    expect run_on([Panel { ..shelf, material: "oak" }])
      == refusal(`panel "shelf": its material, "oak", isn't in materials`)
    expect run_changed("18", "0") == refusal(`"panels[0].thickness": must be from 0.01 to 1000`)
    expect run_changed("shelf", "a|b") == refusal(`"panels[0].id": can't be blank or contain |`)
    expect run_changed("600", "1e300")
      == refusal(`"panels[0].outline[1][0]": must be from -1000000 to 1000000`)
    expect run_changed(`"grain": [1, 0, 0],`, "") == refusal(`"panels[0].grain": is needed`)
    expect run_changed(`"id"`, `"hull": [1], "id"`) == refusal(
      `"panels[0]": line 1: the name at column 67 isn't allowed here. Did you mean hull_edges?`
    )
  })
}

test "a panel that can't be cut is named, with the reason" with scenarios {
  with_tool(() => {
    plain = rectangle("a", 600.0, 300.0)
    var warped = copy plain
    warped.outline[2][2] = 5.0
    door = pierced(plain, box((50.0, 100.0), (50.0, 100.0)))
    sunk = Panel { ..door, cutouts: moved(door, vec3(0.0, 0.0, -1.0)).cutouts }
    for (panel, reason) in [
      (level("a", []), "its outline encloses no area, or crosses itself"),
      (warped, "its corners aren't in one plane"),
      (level("a", [(0.0, 0.0), (9.0, 0.0), (9.0, 0.0), (0.0, 9.0)]), "edge 2 has no length"),
      (
        level("a", [(0.0, 0.0), (9.0, 0.0), (0.0, 5.0), (5.0, 5.0)]),
        "its outline crosses or touches itself",
      ),
      (Panel { ..plain, facing: [1.0, 0.0, 0.0] }, "facing has to point out of one of its faces"),
      (Panel { ..plain, grain: [0.0, 0.0, 1.0] }, "grain has to run along its face"),
      (Panel { ..plain, hull_edges: [5] }, "it has no edge 5"),
      (rectangle("a", 600.0, 5.0), "its trim leaves no wood"),
      (pierced(plain, []), "cutout 1: its outline encloses no area, or crosses itself"),
      (sunk, "cutout 1: it's over 0.5 mm off the good face"),
      (Panel { ..door, hull_edges: [6] }, "cutout 1: its edge 6 can't be in hull_edges"),
      (
        pierced(door, box((500.0, 700.0), (50.0, 100.0))),
        "cutout 2: it isn't inside the panel's outline",
      ),
      (
        pierced(door, box((20.0, 200.0), (20.0, 200.0))),
        "cutout 2: it touches or overlaps an earlier cutout, or one is within the other",
      ),
    ] {
      expect run_on([rectangle("good", 90.0, 90.0), panel]) == refusal("panel \"a\": {reason}")
    }
  })
}

test "a fiddle that's just twice as wide as its trim is refused" with scenarios {
  with_tool(() => {
    expect run_on(stacked([shelf, rectangle("fiddle", 600.0, 6.0)]))
      == refusal(`panel "fiddle": its trim leaves no wood`)
  })
}

test "a cutout that crosses a notch is refused" with scenarios {
  end = level("end", [
    (0.0, 0.0),
    (600.0, 0.0),
    (600.0, 200.0),
    (300.0, 200.0),
    (300.0, 500.0),
    (0.0, 500.0),
  ])
  with_tool(() => {
    expect run_on([pierced(end, [(100.0, 100.0), (500.0, 100.0), (250.0, 450.0)])])
      == refusal(`panel "end": cutout 1: it isn't inside the panel's outline`)
  })
}

test "a stile that would be all lipping is refused" with scenarios {
  openings = [box((60.0, 460.0), (80.0, 440.0)), box((466.5, 840.0), (80.0, 440.0))]
  with_tool(() => {
    expect run_on([locker_front("front", "teak", openings)])
      == refusal(`panel "front": cutout 2: it leaves under 1 mm of wood between edges 7 and 12`)
  })
}

test "a cutout that can't be read is named too" with scenarios {
  sound = `{"outline": [[50, 50, 0], [90, 50, 0], [50, 90, 0]]}`
  with_tool(() => {
    for (cutout, reason) in [
      (sound.replace("90", "1e7"), `.outline[1][0]": must be from -1000000 to 1000000`),
      (`{"hidden": true}`, `.outline": is needed`),
    ] {
      expect run_changed(`"id"`, `"cutouts": [` + "{sound}, {cutout}" + `], "id"`)
        == refusal(`panel "shelf": cutout 2: "panels[0].cutouts[1]` + reason)
    }
  })
}

test "a sheet is two whole numbers from 1 to 100000, and nothing else" with scenarios {
  with_tool(() => {
    for (length, width) in [(1, 100000), (100000, 1)] {
      expect run_on([], materials: teak(sheet: [length, width])) == listed([])
    }

    for (sheet, mistake) in [
      ("[2440, 1219.5]", `sheet[1]": must be a whole number`),
      ("[2440.0, 1220]", `sheet[0]": must be a whole number, without a point`),
      (`["2440", 1220]`, `sheet[0]": must be a whole number`),
      ("[0, 1220]", `sheet[0]": must be from 1 to 100000`),
      ("[2440, -1220]", `sheet[1]": must be from 1 to 100000`),
      ("[2440, 100001]", `sheet[1]": must be from 1 to 100000`),
      ("[]", `sheet": has the wrong number of items`),
      ("[2440]", `sheet": has the wrong number of items`),
      ("[2440, 1220, 18]", `sheet[2]": has the wrong number of items`),
      ("2440", `sheet": must be a list`),
      ("null", `sheet": is null`),
    ] {
      expect run_changed(`"trim": 3`, `"trim": 3, "sheet": ` + sheet)
        == refusal(`"materials.*.` + mistake)
    }
  })
}
