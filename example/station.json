{
  "name": "Porthmellin Lifeboat Station",
  "main": ["GP"],
  "backup": ["GN"],
  "areas": [
    {"name": "the Boathouse", "home": true, "circle": {"centre": [50.1, -5.5], "radius_metres": 60}},
    {"name": "the Harbour", "polygon": [[50.101, -5.502], [50.101, -5.497], [50.097, -5.497], [50.097, -5.502]]},
    {"name": "Gull Rock Bay", "circle": {"centre": [50.083, -5.483], "radius_metres": 400}}
  ]
}
