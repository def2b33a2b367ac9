{
  "styles": [
    {
      "name": "aran",
      "panels": [
        { "name": "front", "machine": "m1", "file": "front.k" },
        { "name": "back", "machine": "m2", "file": "back.k" },
        { "name": "left-sleeve", "machine": "m3", "file": "sleeve.k" },
        { "name": "right-sleeve", "machine": "m4", "file": "sleeve.k" }
      ]
    }
  ]
}
