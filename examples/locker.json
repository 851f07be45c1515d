{
  "materials": {
    "teak ply": {"good_faces": 1, "trim": 3},
    "okoume ply": {"good_faces": 2, "trim": 3}
  },
  "panels": [
    {"id": "aft end", "material": "teak ply", "thickness": 18,
     "outline": [[0, 0, 0], [0, 300, 0], [0, 450, 600], [0, 0, 600]],
     "facing": [-1, 0, 0], "grain": [0, 0, 1], "hull_edges": [2], "hidden_edges": [1]},
    {"id": "forward end", "material": "teak ply", "thickness": 18,
     "outline": [[800, 0, 0], [800, 300, 0], [800, 450, 600], [800, 0, 600]],
     "facing": [1, 0, 0], "grain": [0, 0, 1], "hull_edges": [2], "hidden_edges": [1]},
    {"id": "top", "material": "teak ply", "thickness": 18,
     "outline": [[0, -18, 618], [800, -18, 618], [800, 455, 618], [0, 455, 618]],
     "facing": [0, 0, 1], "grain": [1, 0, 0], "hull_edges": [3]},
    {"id": "lower shelf", "material": "okoume ply", "thickness": 12,
     "outline": [[18, 0, 200], [782, 0, 200], [782, 280, 200], [18, 280, 200]],
     "facing": [0, 0, 1], "grain": [1, 0, 0]},
    {"id": "upper shelf", "material": "okoume ply", "thickness": 12,
     "outline": [[18, 0, 400], [782, 0, 400], [782, 280, 400], [18, 280, 400]],
     "facing": [0, 0, 1], "grain": [1, 0, 0]},
    {"id": "aft door", "material": "teak ply", "thickness": 18, "opens": true,
     "outline": [[0, -18, 5], [399, -18, 5], [399, -18, 598], [0, -18, 598]],
     "facing": [0, -1, 0], "grain": [0, 0, 1]},
    {"id": "forward door", "material": "teak ply", "thickness": 18, "opens": true,
     "outline": [[401, -18, 5], [800, -18, 5], [800, -18, 598], [401, -18, 598]],
     "facing": [0, -1, 0], "grain": [0, 0, 1]}
  ]
}
