#!/usr/bin/env python3
"""Runs the built program on a season far larger than a district's, and checks every total."""
import collections
import http.server
import json
import os
import random
import subprocess
import threading

PUPILS, SCHOOLS, EVENTS, ROUNDS, PLAYERS_PER_EVENT, BEST_EVENTS = 5000, 100, 30, 9, 1000, 4
GAMES = [("win", "loss"), ("draw", "draw"), ("forfeit_win", "forfeit_loss")]
POINTS = {"win": 1, "forfeit_win": 1, "draw": 0.5, "loss": 0, "forfeit_loss": 0}

rng = random.Random(1)
schools = {f"p{n}": f"school{n % SCHOOLS}" for n in range(PUPILS)}
pupils = [{"id": p, "name": p, "age_group": "U12", "first_school": s} for p, s in schools.items()]
events = [{"id": f"e{n}", "name": f"e{n}", "rounds": ["2027-01-01"] * ROUNDS} for n in range(EVENTS)]
documents = {
    "/rosters/big": {"age_groups": ["U12"], "pupils": pupils},
    "/seasons/big/calendar": {"name": "Big", "best_events": BEST_EVENTS, "events": events},
}

event_points = collections.defaultdict(collections.Counter)
expected = collections.Counter()
for event in events:
    players = rng.sample(list(schools), PLAYERS_PER_EVENT)
    for number in range(1, ROUNDS + 1):
        rng.shuffle(players)
        lines = []
        for white, black in zip(players[::2], players[1::2]):
            for pupil, opponent, result in zip((white, black), (black, white), rng.choice(GAMES)):
                lines.append({"pupil": pupil, "opponent": opponent, "result": result})
                event_points[pupil][event["id"]] += POINTS[result]
                expected[schools[pupil]] += POINTS[result]
        path = f"/seasons/big/events/{event['id']}/rounds/{number}"
        documents[path] = {"complete": True, "lines": lines}
for pupil, points in event_points.items():
    expected[pupil] = sum(sorted(points.values())[-BEST_EVENTS:])


class Handler(http.server.BaseHTTPRequestHandler):
    def do_GET(self):
        self.send_response(200)
        self.end_headers()
        self.wfile.write(json.dumps(documents[self.path]).encode())

    def log_message(self, *_):
        pass


server = http.server.ThreadingHTTPServer(("127.0.0.1", 0), Handler)
threading.Thread(target=server.serve_forever, daemon=True).start()
url = f"http://127.0.0.1:{server.server_port}"
settings = dict(os.environ, RESULTS_URL=url, ROSTER_URL=url)
printed = subprocess.check_output([os.environ["PROGRAM"], "big"], env=settings, text=True, timeout=120)

_, pupil_table, school_table, *_ = printed.split("\n\n")
totals = {}
for table, points_column in ((pupil_table, 4), (school_table, 2)):
    assert "*" not in table, "a place is provisional, though every game is settled"
    for cells in map(str.split, table.splitlines()[2:]):
        totals[cells[1]] = float(cells[points_column])
assert totals == dict(expected), "a total is wrong"
