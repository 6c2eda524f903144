{"complete": true, "lines": [
  {"pupil": "ani", "result": "win", "opponent": "gor"},
  {"pupil": "gor", "result": "loss", "opponent": "ani"},
  {"pupil": "bab", "result": "draw", "opponent": "dav"},
  {"pupil": "dav", "result": "draw", "opponent": "bab"},
  {"pupil": "tig", "result": "win", "opponent": "nar"},
  {"pupil": "nar", "result": "loss", "opponent": "tig"},
  {"pupil": "eva", "result": "bye"}
]}
