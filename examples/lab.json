{
  "cap": 4400,
  "step": 50,
  "margin": 150,
  "devices": [
    { "name": "core-switch", "minimum": 150, "maximum": 150 },
    { "name": "storage-a", "minimum": 200, "maximum": 400 },
    { "name": "storage-b", "minimum": 200, "maximum": 400 },
    { "name": "login", "minimum": 100, "maximum": 250 },
    { "name": "gpu1", "minimum": 200, "maximum": 600 },
    { "name": "gpu2", "minimum": 200, "maximum": 600 },
    { "name": "gpu3", "minimum": 200, "maximum": 600 },
    { "name": "gpu4", "minimum": 200, "maximum": 600 },
    { "name": "gpu5", "minimum": 150, "maximum": 450 },
    { "name": "gpu6", "minimum": 150, "maximum": 450 },
    { "name": "gpu7", "minimum": 150, "maximum": 450 },
    { "name": "gpu8", "minimum": 150, "maximum": 450 },
    { "name": "ci-runner", "minimum": 100, "maximum": 350 },
    { "name": "scratch", "minimum": 80, "maximum": 300 }
  ]
}
