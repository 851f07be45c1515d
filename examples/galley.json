{
  "materials": {"teak ply": {"good_faces": 1, "trim": 3}},
  "panels": [
    {"id": "worktop", "material": "teak ply", "thickness": 18,
     "outline": [[0, 0, 900], [800, 0, 900], [800, 500, 900], [0, 500, 900]],
     "facing": [0, 0, 1], "grain": [1, 0, 0], "hull_edges": [3],
     "cutouts": [
       {"outline": [[200, 100, 900], [600, 100, 900], [600, 400, 900], [200, 400, 900]],
        "hidden": true}]},
    {"id": "front", "material": "teak ply", "thickness": 12,
     "outline": [[0, 0, 0], [800, 0, 0], [800, 0, 882], [0, 0, 882]],
     "facing": [0, -1, 0], "grain": [1, 0, 0], "hidden_edges": [1],
     "cutouts": [{"outline": [[60, 0, 100], [460, 0, 100], [460, 0, 600], [60, 0, 600]]}]},
    {"id": "shelf", "material": "teak ply", "thickness": 12,
     "outline": [[0, 12, 350], [800, 12, 350], [800, 312, 350], [0, 312, 350]],
     "facing": [0, 0, 1], "grain": [1, 0, 0], "hidden_edges": [2, 3, 4]}
  ]
}
