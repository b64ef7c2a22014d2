{
  "source": { "name": "Tenancy", "command": ["python3", "demo/tenancy.py"] },
  "destination": { "name": "Jobs", "command": ["python3", "demo/jobs.py"] },

  "record": {
    "title": "REPAIR REQUEST",
    "prompt": "Command:",
    "fields": [
      { "name": "request", "label": "Request no:", "width": 10 },
      { "name": "tenant", "label": "Tenant:", "right": 12, "width": 30 },
      { "name": "phone", "label": "Phone:", "width": 16, "optional": true },
      { "name": "block", "label": "Block:", "right": 12, "width": 20 },
      { "name": "floor", "label": "Floor:", "width": 4 },
      { "name": "apartment", "label": "Apartment:", "width": 5 },
      { "name": "details", "label": "Details:", "right": 12, "width": 60, "rows": 4 }
    ]
  },

  "codes": [
    {
      "name": "site",
      "field": "block",
      "rules": [
        { "from": "Alder House", "to": "ALD" },
        { "from": "Birch House", "to": "BIR" },
        { "from": "Cedar Court", "to": "CED" }
      ]
    },
    {
      "name": "level",
      "field": "floor",
      "rules": [
        { "when": { "site": "CED" }, "from": "{n}", "min": 1, "max": 22, "add": -1, "to": "{nn}" },
        { "from": "G", "to": "00" },
        { "from": "{n}", "min": 1, "max": 22, "to": "{nn}" }
      ]
    },
    {
      "name": "unit",
      "field": "apartment",
      "rules": [
        { "from": "{n}", "min": 1, "max": 999, "to": "{nnn}" },
        { "from": "{n}A", "min": 1, "max": 999, "to": "{nnn}A" }
      ]
    }
  ],

  "form": {
    "title": "NEW JOB",
    "next_key": "tab",
    "submit_key": "enter",
    "moves_on_when_full": true,
    "filler": "_",
    "replace": { "é": "e", "’": "'" },
    "fields": [
      { "label": "Your ref:", "right": 12, "width": 10, "value": "{request}" },
      { "label": "Location:", "right": 12, "width": 12, "value": "{site}-{level}-{unit}" },
      { "label": "Priority:", "right": 12, "width": 1, "shows": "3" },
      { "label": "Contact:", "right": 12, "width": 24, "value": "{tenant}", "upper": true, "editable": true },
      { "label": "Tel:", "right": 12, "width": 14, "value": "{phone}", "editable": true },
      { "label": "Work:", "right": 12, "width": 32, "rows": 4, "value": "{details}", "editable": true }
    ]
  }
}
