{
  "a4_hz": 480,
  "drums": [
    {
      "name": "Lead snare", "kind": "snare",
      "diameter_inches": 14, "grams_per_square_meter": 450, "limit": 40000,
      "per_eighth": [300, 110, 30, 0, -9],
      "tensions": [31200, 30900, 30400, 30100, 30500, 31000, 31300, 30800, 30300, 30200, 30600, 31100]
    },
    {
      "name": "Snare 2", "kind": "snare",
      "diameter_inches": 14, "grams_per_square_meter": 450, "limit": 40000,
      "per_eighth": [300, 110, 30, 0, -9],
      "tensions": [29600, 29900, 30200, 29800, 29400, 29500, 29900, 30100, 29700, 29300, 29400, 29500]
    },
    {
      "name": "Snare 3", "kind": "snare",
      "diameter_inches": 14, "grams_per_square_meter": 470, "limit": 38000,
      "per_eighth": [280, 100, 25],
      "tensions": [32900, 32600, 32300, 32500, 32800, 33000, 32700, 32400, 32200, 32500, 32800, 33100]
    },
    {
      "name": "High tenor", "kind": "tenor", "pitch": "A3",
      "diameter_inches": 15, "grams_per_square_meter": 300, "limit": 6000,
      "per_eighth": [60, 20, 4],
      "tensions": [4300, 4150, 4050, 4170, 4320, 4180, 4020, 4160]
    },
    {
      "name": "Low tenor", "kind": "tenor", "pitch": "E3",
      "diameter_inches": 18, "grams_per_square_meter": 300, "limit": 6000,
      "per_eighth": [50, 18, 3],
      "tensions": [3700, 3550, 3620, 3480, 3590, 3720, 3560, 3500, 3610, 3650]
    }
  ]
}
