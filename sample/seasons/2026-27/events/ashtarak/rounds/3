{"complete": true, "lines": [
  {"pupil": "ani", "result": "win", "opponent": "gor"},
  {"pupil": "gor", "result": "loss", "opponent": "ani"},
  {"pupil": "bab", "result": "win", "opponent": "dav"},
  {"pupil": "dav", "result": "loss", "opponent": "bab"},
  {"pupil": "eva", "result": "draw", "opponent": "tig"},
  {"pupil": "tig", "result": "draw", "opponent": "eva"},
  {"pupil": "nar", "result": "bye"}
]}
