{"complete": true, "lines": [
  {"pupil": "ani", "result": "win", "opponent": "bab"},
  {"pupil": "bab", "result": "loss", "opponent": "ani"},
  {"pupil": "gor", "result": "win", "opponent": "dav"},
  {"pupil": "dav", "result": "draw", "opponent": "gor"},
  {"pupil": "eva", "result": "win", "opponent": "nar"},
  {"pupil": "nar", "result": "loss", "opponent": "eva"},
  {"pupil": "tig", "result": "bye"},
  {"pupil": "gor", "result": "draw", "opponent": "dav", "revision": 1}
]}
