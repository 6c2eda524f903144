{"complete": true, "lines": [
  {"pupil": "ani", "result": "win", "opponent": "tig"},
  {"pupil": "tig", "result": "loss", "opponent": "ani"},
  {"pupil": "bab", "result": "win", "opponent": "eva"},
  {"pupil": "eva", "result": "loss", "opponent": "bab"},
  {"pupil": "dav", "result": "win", "opponent": "nar"},
  {"pupil": "nar", "result": "loss", "opponent": "dav"},
  {"pupil": "gor", "result": "win", "opponent": "levon"},
  {"pupil": "levon", "result": "loss", "opponent": "gor"}
]}
