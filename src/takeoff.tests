import ./blank { Blank }
import ./fixtures { model_of, rectangle, stacked }
import ./model { Material, Panel }

// No two of these agree on anything that a panel takes from its material.
table Board | good_faces: model.GoodFaces | trim: Int {
  teak      | 1                           | 6
  okoume    | 2                           | 0
  cedar     | 1                           | 2
}

fn cabinet_of(panels: [Panel]) -> Model {
  model_of(
    stacked(panels),
    Board.all.map(board => {
      ("{board.name}", Material { good_faces: board.good_faces, trim: F64(board.trim) })
    }),
  )
}

test "a panel gets its own material's trim, and not the first panel's" {
  plain = Panel { ..rectangle("b", 600.0, 300.0), material: "okoume" }
  panels = [rectangle("a", 600.0, 300.0), plain]
  expect of(cabinet_of(panels), 20.0).items.map(item => blank.around(item.wood, 0))
    == [Blank { length: 588, width: 288 }, Blank { length: 600, width: 300 }]
}

data Shelf { board: Board, is_thin: Bool, extra_length: u8, is_on_hull: Bool }

test "each item is its own panel's, whatever else is in the model" (
  shelves: List<Shelf>,
  hull: u8,
) {
  panels = List.filled_by(shelves.size, at => {
    shelf = shelves[at]
    Panel {
      ..rectangle("shelf {at}", 600.0 + F64(shelf.extra_length), 300.0),
      material: shelf.board.name,
      thickness: if shelf.is_thin { 6.5 } else { 18.0 },
      hull_edges: if shelf.is_on_hull { [3] } else { [] },
    }
  })

  items = of(cabinet_of(panels), F64(hull)).items
  expect items.size == shelves.size
  for at, shelf in shelves {
    (stock, trim) = (items[at].part.stock, shelf.board.trim)
    expect items[at].id == "shelf {at}"
    expect (stock.material, stock.good_faces) == (shelf.board.name, shelf.board.good_faces)
    expect stock.thickness.text() == if shelf.is_thin { "6.50" } else { "18.00" }
    expect blank.around(items[at].wood, 0) == Blank {
      length: 600 + Int(shelf.extra_length) - 2 * trim,
      width: 300 - trim + if shelf.is_on_hull { Int(hull) } else { -trim },
    }
  }
}
