{"complete": true, "lines": [
  {"pupil": "bab", "result": "win", "opponent": "ani"},
  {"pupil": "ani", "result": "loss", "opponent": "bab"},
  {"pupil": "gor", "result": "win", "opponent": "dav"},
  {"pupil": "dav", "result": "loss", "opponent": "gor"},
  {"pupil": "eva", "result": "win", "opponent": "tig"},
  {"pupil": "tig", "result": "loss", "opponent": "eva"},
  {"pupil": "nar", "result": "draw", "opponent": "levon"},
  {"pupil": "levon", "result": "draw", "opponent": "nar"}
]}
