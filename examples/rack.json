{
  "cap": 900,
  "step": 50,
  "margin": 100,
  "devices": [
    { "name": "storage", "minimum": 100, "maximum": 300 },
    { "name": "gpu7", "minimum": 150, "maximum": 700, "step": 80 }
  ]
}
