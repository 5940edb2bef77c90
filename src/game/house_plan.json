{
  "posts": {
    "fixo": {"starter": 2, "deputy": 6, "attack": "c3", "defend": "c2"},
    "left": {"starter": 3, "deputy": 7, "attack": "a4", "defend": "b3"},
    "right": {"starter": 4, "deputy": 8, "attack": "e4", "defend": "d3"},
    "pivot": {"starter": 5, "deputy": 9, "attack": "c6", "defend": "c5"}
  },
  "patterns": [
    {
      "name": "Into the pivot",
      "weight": 3,
      "steps": ["fixo passes to left", "pivot runs to b7", "left passes to pivot", "pivot shoots"]
    },
    {
      "name": "Down the line",
      "weight": 2,
      "steps": ["fixo passes to right", "fixo runs to e6", "right passes to fixo", "left runs to b7", "fixo passes to left", "left shoots"]
    },
    {
      "name": "Lay-off",
      "weight": 2,
      "steps": ["left passes to pivot", "right runs to d6", "pivot passes to right", "right shoots"]
    },
    {
      "name": "Break",
      "counter": true,
      "steps": ["pivot carries to c6", "pivot shoots"]
    }
  ],
  "press": [{"on": "back_pass", "up_to_row": 6}],
  "tackling": "firm",
  "rotate_below": 60
}
