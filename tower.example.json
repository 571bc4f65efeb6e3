{
  "antennas": [
    {
      "name": "north",
      "interferes_with": ["east"],
      "customers": [
        { "name": "ann", "aligned_kbps": 50000 },
        { "name": "bob", "aligned_kbps": 40000 }
      ]
    },
    {
      "name": "east",
      "interferes_with": ["south"],
      "customers": [{ "name": "school", "aligned_kbps": 50000, "shares": 3 }]
    },
    {
      "name": "south",
      "customers": [{ "name": "hill-farm", "aligned_kbps": 5000 }]
    }
  ]
}
