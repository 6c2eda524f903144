# District chess season table

Builds a district's standings from a season of school chess tournaments. It fetches round sheets from a results server and pupils from a roster service. It then prints a table for each age group and one for the schools, and lists the games that are still unresolved. Every run starts again from the sheets, so run it again after a correction.

## Running it

`stet build` writes the program to tmp/main. To try it on the season in sample/:

    timeout 60 python3 -m http.server 8000 --bind 127.0.0.1 --directory sample &
    sleep 1
    export RESULTS_URL=http://127.0.0.1:8000 ROSTER_URL=http://127.0.0.1:8000
    tmp/main 2026-27                     # prints the standings
    tmp/main 2026-27 --publish tmp/site  # also saves them as tmp/site/standings.html

In the sample, Gor and Davit both say that they won their last game, so second place is provisional:

    U12
    Place  Pupil            Id   School     Points  Direct  Opponents   E1     E2         E3
    1      Անի Հակոբյան     ani  Oshakan       5.5       -          ?  3.0  (1.5)        2.5
    2-3*   Բաբկեն Սարգսյան  bab  Byurakan      4.5       ?          ?  2.0    2.5      (2.0)
    2-3*   Գոռ Պետրոսյան    gor  Oshakan   4.0-4.5       ?          ?  1.5    2.5  (1.0-2.0)
    4      Դավիթ Գրիգորյան  dav  Byurakan  3.0-3.5       ?          ?  1.5    1.5  (1.0-2.0)

`*` is a provisional place, `?` an unresolved tiebreak, and `( )` an event that doesn't count on the results so far. Gor's third would count if he won that game.

If ROSTER_TOKEN is set, it's sent to the roster service as a bearer token, and ROSTER_URL has to be https or on the same machine. The exit code is 0 even if places are provisional. It's 1 if a server fails or sends something invalid, 2 for a wrong argument or setting, 3 if the page can't be saved, and 101 if standard output can't be written.

## How places are decided

1. **Points** in the pupil's best events. A win, a forfeit win or a bye is 1, and a draw or a half-point bye is 0.5.
2. **Direct meetings** in any of the season's events, if all of the tied pupils have played each other. The games between two pupils make one match, worth 1, 0.5 or 0. A forfeit isn't a meeting.
3. **Opponents' scores** (Buchholz) in the events that count. A bye of either kind or a forfeit win adds the pupil's own score in that event, and a missed round adds nothing.

Pupils who are still level share their places. Every place is provisional until all of the season's sheets are complete. After that, a place with no `*` stays as it is, however the unresolved games are decided, so long as every settled result stands. Agreed games are settled, and so are byes and absences that nobody disputes.

A correction of a settled result can still move any place. Say that A and B agree that A won, and C reports beating A in the same round. Only C is unresolved, so A is named under "Unresolved games" and yet can have an unmarked first place, which A may lose if the agreed game is corrected.

A school gets all the points that its pupils earn while they're at it, going by each round's date.

## What the servers send

All three are JSON, and sample/ has examples.

| GET | Reply |
|-|-|
| RESULTS_URL/seasons/SEASON/calendar | `name`, `best_events` (how many count), and `events`, each with `id`, `name` and `rounds` (a date for each round) |
| RESULTS_URL/seasons/SEASON/events/ID/rounds/N | `complete` and `lines`, or a 404 if there's no sheet yet. Any other failure, even a 410, stops the run. N starts at 1 |
| ROSTER_URL/rosters/SEASON | `age_groups`, and `pupils`, each with `id`, `name`, `age_group`, `first_school` and any `transfers` (`date` and `to`) |

A line is one player's version of the round. It has `pupil` and `result`, which is `win`, `draw`, `loss`, `forfeit_win` or `forfeit_loss` with an `opponent`, or else `bye`, `half_bye` or `absent`. To correct a line, change it, or add one with a higher `revision` (0 if it's left out).

## What's proved, and what's only tested

The proofs cover the way from a sheet's lines to the rows of both kinds of table. They say what those rows hold if a run finishes, and not that it does. The longer ones are in src/proofs/.

Proved of games:
- A line is set aside exactly when the same pupil has one with a higher revision.
- A game is settled for both players or for neither. However many lines report it, it gives them one point between them, or none if both forfeit.
- A settled result matches all of that pupil's uncorrected lines, and a pupil with no line gets no confirmed points. A game is settled if its two versions fit, which means that both say it was played or both say it was forfeited, and their points add up as above.
- Nobody gets a bye, or is taken as absent, while an uncorrected line names them as its opponent. Otherwise a bye or an absence is settled if the pupil's own lines agree on it, and a pupil with no line is absent.

Proved of totals and tiebreaks:
- An age group's table has one row for each of its pupils who played or may have, and for nobody else.
- A pupil's range in an event is the sum of their rounds' ranges. Each end of their season's range is the most that the allowed number of events gives at that end.
- The right number of events count. None is dropped for one with fewer confirmed points, or for one with the same points and opponents who are known to be weaker.
- The opponents' tiebreak has the value given above. In an event, it's unresolved exactly when the pupil, or someone whom they met, has an unresolved game there. The season's waits for exactly the events that count or could come to count.
- The direct tiebreak has the value given above. It's unresolved while the pupil's own points are uncertain. After that, it doesn't apply if two of the tied pupils can't have met. Otherwise it's unresolved exactly when two of them are unresolved in the same round, or another pupil's range reaches their points.
- A school has exactly the points that the roster's pupils earned in rounds on the days when they were at it. The schools' confirmed points add up to those of all the pupils' games, so none is lost or counted twice.
- A pupil's school on a day is that of their latest transfer up to then, and a later transfer doesn't change it.

Proved of places, for pupils and for schools:
- Suppose that any of the unresolved games are decided, in any way, while the settled results, the calendar, the roster and which sheets are complete stay the same. Then each place that wasn't provisional is unchanged, each score is within its earlier range, and each resolved tiebreak has the same value. That holds even if a pupil turns out not to have played, and loses their row.
- The settled results do stay the same if lines are only added for unresolved pupils, and those name only unresolved pupils. Nothing is promised after a correction of a settled result.
- No place is final while a round is marked incomplete. When none is, and nothing in a table is uncertain, all of its places are final and go by points and the two tiebreaks, in that order.

Only tested:
- What each kind of result is worth, such as a point for a bye.
- Turning the rows into cells, their order, and the list of unresolved games. On 3,000 random seasons, with their own rosters, transfers, repeats, corrections and contradictions, each place, `*`, school, score and tiebreak in the cells has to be exactly a separate model's, and the events without brackets have to make up the total.
- Fetching, including that each round gets its own sheet and date, and that only a 404 means no sheet yet.
- The layout of the text, and that the page says the same.
- That a failing server, a failing disk or a second run never leaves a partial page or undoes a correction. It's proved only that the page isn't saved before the folder has been locked and the roster and the season have been fetched.
- A season of 5,000 pupils and 135,000 games, which takes about two seconds, and the memory that 1,000 pupils need when all of their games are unresolved.

Checked on every run: that the replies have the fields above (any others are ignored), that no event or pupil is listed twice, and that nobody moves to two schools on one day.
