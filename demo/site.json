{
  "neighbors": {
    "press-1": ["press-2"],
    "press-2": ["paint-1"],
    "paint-1": ["paint-2"],
    "paint-2": ["store"],
    "store": []
  },
  "areas": {
    "Press shop": {"radios": ["press-1", "press-2"]},
    "Paint shop": {"radios": ["paint-1", "paint-2"]},
    "Store": {"radios": ["store"], "working": false}
  },
  "numbering": {"press-1": 2, "press-2": 1, "paint-1": 4, "paint-2": 5, "store": 6},
  "spares": [900, 901]
}
