{
  "name": "wheat",
  "seed": "2f6c1d0a9b8e47c3a5d4e1f07b39c862",
  "blocks": 4,
  "entries": [
    {"name": "Alder", "height": "tall"},
    {"name": "Birch Gold", "height": "tall"},
    {"name": "Cedar", "height": "medium"},
    {"name": "Damson", "height": "medium"},
    {"name": "Elm 7", "height": "short"},
    {"name": "Fir", "height": "short"}
  ],
  "field": [
    "........",
    "...##...",
    "........",
    "  ......"
  ],
  "stages": [
    {"name": "tillering", "from": "2027-03-15T00:00:00+01:00", "measurements": ["vigor"]},
    {"name": "heading", "from": "2027-05-25T00:00:00+02:00", "measurements": ["height", "rust"]},
    {"name": "harvested", "from": "2027-08-10T00:00:00+02:00"}
  ]
}
