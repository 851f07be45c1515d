{
  "materials": {"teak": {"good_faces": 1, "trim": 3, "sheet": [2440, 1220]}},
  "panels": [
    {"id": "aft bulkhead", "material": "teak", "thickness": 18,
     "outline": [[0, 0, 0], [0, 1220, 0], [0, 1220, 1900], [0, 0, 1900]],
     "facing": [1, 0, 0], "grain": [0, 0, 1], "hidden_edges": [1, 2, 3, 4]},
    {"id": "main bulkhead", "material": "teak", "thickness": 18,
     "outline": [[2000, 0, 0], [2000, 1220, 0], [2000, 1220, 2500], [2000, 0, 2500]],
     "facing": [-1, 0, 0], "grain": [0, 0, 1], "hidden_edges": [1, 2, 3, 4]}
  ]
}
