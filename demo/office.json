{
  "source": { "name": "Tenancy", "command": ["python3", "demo/tenancy.py"] },
  "destination": { "name": "Jobs", "command": ["python3", "demo/jobs.py"] }
}
