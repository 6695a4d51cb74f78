{
  "ltl-2027": {
    "tolerance": {"pounds": 10, "percent": 2, "inches": 1},
    "classes": [
      {"name": "250", "from_density": 0},
      {"name": "125", "from_density": 6},
      {"name": "92.5", "from_density": 10},
      {"name": "70", "from_density": 15}
    ],
    "zones": {
      "local": {"minimum_charge": 95, "brackets": [
        {"from_pounds": 0, "rates": {"250": 120, "125": 64, "92.5": 50, "70": 40}},
        {"from_pounds": 500, "rates": {"250": 99, "125": 52, "92.5": 41, "70": 33}},
        {"from_pounds": 1000, "rates": {"250": 78, "125": 41, "92.5": 32, "70": 26}},
        {"from_pounds": 2000, "rates": {"250": 63, "125": 33, "92.5": 26, "70": 21}}
      ]},
      "regional": {"minimum_charge": 140, "brackets": [
        {"from_pounds": 0, "rates": {"250": 186, "125": 98, "92.5": 77, "70": 62}},
        {"from_pounds": 500, "rates": {"250": 153, "125": 81, "92.5": 63, "70": 51}},
        {"from_pounds": 1000, "rates": {"250": 120, "125": 64, "92.5": 50, "70": 40}},
        {"from_pounds": 2000, "rates": {"250": 96, "125": 51, "92.5": 40, "70": 32}}
      ]}
    },
    "services": {
      "liftgate": {"per_hundredweight": 6.50, "minimum": 45, "maximum": 225},
      "residential": {"minimum": 85}
    },
    "overlength": [{"from_inches": 96, "charge": 120}, {"from_inches": 144, "charge": 240}]
  }
}
