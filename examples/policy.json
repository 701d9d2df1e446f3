{
  "job": "Maple Street School",
  "practice": true,
  "trades": ["general", "electrical", "plumbing", "structural", "fire"],
  "people": [
    {"name": "ann", "uid": 1001},
    {"name": "bob", "uid": 1002},
    {"name": "cho", "uid": 1003},
    {"name": "dee", "uid": 1004},
    {"name": "eli", "uid": 1005},
    {"name": "fay", "uid": 1006}
  ],
  "roles": [
    {
      "name": "manager",
      "held_by": ["ann", "bob"],
      "cares_about": ["scope", "trade", "cost", "days"],
      "needed": ["always"]
    },
    {
      "name": "architect",
      "held_by": ["bob"],
      "cares_about": ["scope"],
      "needed": ["always"]
    },
    {
      "name": "inspector",
      "held_by": ["cho"],
      "cares_about": ["scope", "trade"],
      "needed": [{"trade": "structural"}, {"trade": "fire"}]
    },
    {
      "name": "principal",
      "held_by": ["dee"],
      "cares_about": ["days"],
      "needed": [{"days_at_least": 5}]
    },
    {
      "name": "board",
      "held_by": ["dee", "eli"],
      "cares_about": ["cost", "days"],
      "needed": [{"cost_at_least": 25000}, {"days_at_least": 30}]
    }
  ]
}
