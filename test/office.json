{
  "source": { "name": "Tenancy", "command": ["tenancy"], "rows": 20 },
  "destination": { "name": "Jobs", "command": ["jobs", "--new"], "rows": 20 },
  "record": {
    "title": "REPAIR",
    "prompt": "Command:",
    "fields": [
      { "name": "tenant", "label": "Tenant:", "width": 20 },
      { "name": "block", "label": "Block:", "width": 10 },
      { "name": "details", "label": "Details:", "width": 60 }
    ]
  },
  "codes": [
    {
      "name": "site",
      "field": "block",
      "rules": [{ "from": "Alder", "to": "ALD" }, { "from": "Birch", "to": "BIR" }]
    }
  ],
  "form": {
    "title": "NEW JOB",
    "submit_key": "enter",
    "moves_on_when_full": false,
    "fields": [
      { "label": "Site:", "width": 3, "value": "{site}" },
      { "label": "Name:", "width": 8, "value": "{tenant}" },
      { "label": "Work:", "width": 10, "rows": 3, "value": "{details}" }
    ]
  }
}
