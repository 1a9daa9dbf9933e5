{
  "a4_hz": 480,
  "drums": [
    {
      "name": "Low", "kind": "tenor", "pitch": "D3",
      "diameter_inches": 18, "grams_per_square_meter": 300, "tap_limit": 340,
      "trial": {"bolt": 3, "eighths": 4,
                "before": [285.9, 278.3, 282.3, 281.0, 282.1, 287.5, 283.3, 280.4]},
      "taps": [286.4, 281.2, 290.3, 283.9, 282.6, 287.5, 283.1, 280.4],
      "heard_hz": 156.3
    }
  ]
}
