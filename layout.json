{
  "earmarks": { "sara-1": "sara", "sara-2": "sara", "gaup-1": "gaup" },
  "working_pens": ["corral"],
  "family_pens": { "sara-pen": "sara", "sara-spare": "sara", "gaup-pen": "gaup" },
  "gates": {
    "in": { "from": "outside", "to": "corral" },
    "north": { "from": "corral", "to": "sara-pen" },
    "east": { "from": "corral", "to": "sara-spare" },
    "south": { "from": "corral", "to": "gaup-pen" },
    "back": { "from": "sara-pen", "to": "corral" },
    "out": { "from": "sara-pen", "to": "outside" }
  }
}
