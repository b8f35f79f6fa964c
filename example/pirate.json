{
  "bytes_per_tick": 14,
  "joints": [
    {"name": "jaw", "address": 1, "min": 0, "max": 600, "home": 0, "tolerance": 10},
    {"name": "left_lid", "address": 2, "min": 0, "max": 800, "home": 800, "group": "lids"},
    {"name": "right_lid", "address": 3, "min": 0, "max": 800, "home": 800, "group": "lids"},
    {"name": "neck", "address": 4, "min": 100, "max": 900, "home": 500, "tolerance": 20},
    {"name": "shoulder", "address": 5, "min": 0, "max": 1000, "home": 0, "group": "arm"},
    {"name": "elbow", "address": 6, "min": 0, "max": 1000, "home": 0, "group": "arm"},
    {"name": "wrist", "address": 7, "min": 0, "max": 1000, "home": 0, "group": "arm"},
    {"name": "hook", "address": 8, "min": 0, "max": 1000, "home": 0, "group": "arm"}
  ]
}
