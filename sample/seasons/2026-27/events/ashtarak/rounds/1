{"complete": true, "lines": [
  {"pupil": "ani", "result": "win", "opponent": "eva"},
  {"pupil": "eva", "result": "loss", "opponent": "ani"},
  {"pupil": "bab", "result": "win", "opponent": "nar"},
  {"pupil": "nar", "result": "loss", "opponent": "bab"},
  {"pupil": "gor", "result": "win", "opponent": "tig"},
  {"pupil": "tig", "result": "loss", "opponent": "gor"},
  {"pupil": "dav", "result": "bye"}
]}
