{
  "materials": {"teak": {"good_faces": 2, "trim": 0}},
  "panels": [
    {"id": "tread", "material": "teak", "thickness": 20,
     "outline": [[0, 0, 200], [500, 0, 200], [500, 250, 200], [0, 250, 200]],
     "facing": [0, 0, 1], "grain": [1, 0, 0]},
    {"id": "riser", "material": "teak", "thickness": 20,
     "outline": [[0, 0, 0], [500, 0, 0], [500, 0, 200], [0, 0, 200]],
     "facing": [0, -1, 0], "grain": [1, 0, 0], "hidden_edges": [1]},
    {"id": "sloping back", "material": "teak", "thickness": 12,
     "outline": [[0, 400, 0], [400, 400, 0], [400, 100, 400], [0, 100, 400]],
     "facing": [0, -4, -3], "grain": [1, 0, 0], "hull_edges": [1]}
  ]
}
