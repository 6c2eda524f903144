{"name": "Ashtarak district, 2026-27", "best_events": 2, "events": [
  {"id": "ashtarak", "name": "Ashtarak Open", "rounds": ["2026-10-03", "2026-10-03", "2026-10-03"]},
  {"id": "byurakan", "name": "Byurakan Cup", "rounds": ["2026-11-07", "2026-11-07", "2026-11-07"]},
  {"id": "oshakan", "name": "Oshakan Rapid", "rounds": ["2026-12-05", "2026-12-05", "2026-12-05"]}
]}
