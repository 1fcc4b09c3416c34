{
  "programs": [
    {"id": "physics", "capacity": 2, "weights": {"math": 3, "essay": 1}},
    {"id": "law", "capacity": 1, "weights": {"math": 1, "essay": 2}}
  ],
  "applicants": [
    {"id": "ann", "results": {"math": 90, "essay": 60}, "choices": ["physics", "law"]},
    {"id": "bo", "results": {"math": 70, "essay": 50}, "choices": ["physics", "law"]},
    {"id": "cy", "results": {"math": 60, "essay": 80}, "choices": ["physics", "law"]},
    {"id": "di", "results": {"math": 50, "essay": 70}, "choices": ["law", "physics"]}
  ]
}
