{
  "junctions": ["A", "B", "C", "D", "E", "F", "G"],
  "pipes": [
    {"id": "trunk", "from": "A", "to": "B"},
    {"id": "north", "from": "B", "to": "C"},
    {"id": "west", "from": "B", "to": "D"},
    {"id": "south", "from": "D", "to": "C"},
    {"id": "lane", "from": "C", "to": "E"},
    {"id": "track", "from": "E", "to": "F"},
    {"id": "link", "from": "F", "to": "G"}
  ],
  "valves": [
    {"id": "V1", "pipe": "trunk", "junction": "B"},
    {"id": "V2", "pipe": "north", "junction": "B"},
    {"id": "V3", "pipe": "north", "junction": "C"},
    {"id": "V4", "pipe": "west", "junction": "B"},
    {"id": "V5", "pipe": "west", "junction": "D"},
    {"id": "V6", "pipe": "south", "junction": "D"},
    {"id": "V7", "pipe": "lane", "junction": "C"},
    {"id": "V8", "pipe": "track", "junction": "E", "state": "closed"},
    {"id": "T1", "pipe": "link", "junction": "F", "state": "closed"}
  ],
  "sources": [
    {"id": "reservoir", "junction": "A"},
    {"id": "tower", "junction": "G"}
  ],
  "customers": [
    {"id": "bakery", "pipes": ["north"]},
    {"id": "clinic", "pipes": ["north", "west"]},
    {"id": "school", "pipes": ["south"]},
    {"id": "farm", "junctions": ["F"]}
  ]
}
