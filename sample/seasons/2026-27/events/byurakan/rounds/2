{"complete": true, "lines": [
  {"pupil": "ani", "result": "draw", "opponent": "dav"},
  {"pupil": "dav", "result": "draw", "opponent": "ani"},
  {"pupil": "bab", "result": "draw", "opponent": "gor"},
  {"pupil": "gor", "result": "draw", "opponent": "bab"},
  {"pupil": "eva", "result": "win", "opponent": "levon"},
  {"pupil": "levon", "result": "loss", "opponent": "eva"},
  {"pupil": "tig", "result": "forfeit_win", "opponent": "nar"},
  {"pupil": "nar", "result": "forfeit_loss", "opponent": "tig"}
]}
