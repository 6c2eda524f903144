{"complete": true, "lines": [
  {"pupil": "ani", "result": "draw", "opponent": "bab"},
  {"pupil": "bab", "result": "draw", "opponent": "ani"},
  {"pupil": "gor", "result": "win", "opponent": "dav"},
  {"pupil": "dav", "result": "win", "opponent": "gor"},
  {"pupil": "eva", "result": "win", "opponent": "nar"},
  {"pupil": "nar", "result": "loss", "opponent": "eva"},
  {"pupil": "tig", "result": "bye"}
]}
