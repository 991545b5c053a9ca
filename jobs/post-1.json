{
  "datum": "foot",
  "operations": [
    {"op": "cut", "datum": "foot", "at_mm": 100, "instruction": "tenon shoulder"},
    {"op": "datum_flip", "datum": "head", "expect_mm": 3600, "tolerance_mm": 1.5,
      "instruction": "turn end for end, and measure head to shoulder"},
    {"op": "cut", "datum": "head", "at_mm": 450, "instruction": "brace mortise, 38 wide"},
    {"op": "flip", "instruction": "roll a quarter turn"},
    {"op": "cut", "datum": "head", "at_mm": 487.5, "instruction": "peg hole"}
  ]
}
