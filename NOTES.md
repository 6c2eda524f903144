# Notes

## Open questions about the spec
- **What do the two servers send?** SPEC.md doesn't say, so README.md defines both formats.
- **Is one player's word enough?** Taken as no, even for a forfeit: the game stays unresolved until the other line arrives. The arbiter writes the line of a pupil who didn't come.
- **Does a third pupil's report make a place provisional?** Taken as no. If A and B agree that A won, and C reports beating A in the same round, A can have an unmarked first place. A can still lose it, if the arbiter corrects the agreed game in C's favor. So read "Unresolved games" before choosing finalists. The alternative is to count the agreed game, and yet mark each place that it could move.
- **Do direct meetings count if some of the tied pupils never met?** Taken as no. So a pupil who beat both others in a tie of three can be placed below both, on opponents' scores. The alternative is to put first whoever the missing meetings couldn't overtake. Nor are meetings applied a second time, to those who are still level after the first.
- **What is an event worth?** Taken as the pupil's game points, whatever its number of rounds. The results server says how many events count.
- **Does a school get only its pupils' best events?** Taken as all of their games. Otherwise a good event after a transfer would take points away from the old school.
- **Who is a player that the roster doesn't list?** Taken as a guest, who has no place, but whose games count for their opponents. The table names the guests, so that a gap in the roster gets noticed. But if a winner is missing from the roster, or misspelled in both lines of a game, others move up with no `*`, and an empty roster publishes an empty table. The alternative is for the roster to list its guests, and for any other id to make places provisional.
- **Can a sheet that was there go missing?** A 404 is always taken as a sheet that's still to come. If the server loses its sheets but keeps the calendar, a final page is replaced by one that says "No results yet". The alternative is to remember which sheets were published, and stop if one is gone.
- **Can a complete sheet be empty?** Taken as a canceled round, so places can be final. The alternative is to treat it as unfinished.
- **Can a pupil leave the district, or have no school?** Any text is taken as a school, so an outside school or a blank one gets a place in the schools' table. The alternative is for the roster to list the district's schools.
- **May a reply have other fields?** Taken as yes, so a misspelled `transfers` is ignored, and the old school gets the points. The alternative is to refuse the reply, which would stop every run once a server adds a field.
- **Can two events have the same name?** Taken as yes, though "Unresolved games" and the missing sheets then don't say which is meant. The alternative is to show each event's id too.
- **Where are standings published?** Taken as standard output or a file. Nothing is sent to a server, and choosing the finalists is left to the teachers.

## Rules that must always hold
1. Each game counts once, however often it's reported or corrected, and half points are kept exact.
2. A game counts only when both players' versions agree. Until then it's unresolved, along with every tiebreak that depends on it.
3. A correction reaches everything that depends on it, including the tiebreaks of that player's opponents.
4. A pupil is ranked by their best events, so a bad day never costs them points.
5. A place that isn't marked provisional doesn't move, however the unresolved games are decided, so long as every settled result stands. Agreed games are settled, and so are byes and absences that nobody disputes. Correcting one of those, the calendar or the roster can move any place.
6. Points earned for a school stay with that school when a pupil transfers.
7. A server or a disk that fails never leads to a wrong or partial table being published. A sheet's 404 isn't taken as a failure: the table names that sheet, and every place is provisional.

## Other rules
- A game that both players agree on stands even if a third pupil names one of them. Only the third is unresolved, though the one whom they name is listed with them under "Unresolved games".
- A bye or an absence is unresolved while someone else reports having that pupil as their opponent.
- Two different lines with a pupil's highest revision leave the pupil unresolved.
- An unresolved game is listed with all that its two players report of that round. If one reports several other opponents, only their number is given.
- A pupil who isn't mentioned on a sheet was absent. One who was absent all season has no row.
- A pupil or a school whose games are all unresolved has a provisional place, even if it can only be the last, since they may turn out not to have played.
- An unresolved game is worth 0 to 1 point, and any two pupils who are unresolved in the same round may have met in it.
- The direct tiebreak is unresolved while an unresolved game could bring another pupil into the tie, unless it couldn't apply anyway.
- Of two events with the same points, the one with the higher opponents' scores counts.
- Games across age groups count in full. A pupil has one age group for the whole season.
- A pupil's row shows their school on the date of the latest round that has results.
- Schools have no tiebreaks. Rows with the same place are in order of name.
- Ids, schools and age groups are compared exactly as the servers spell them.
- A season's or an event's id is refused if a server could take it for another address, as it could `./autumn`, `autumn/` or an empty one. So is one that has a control character or starts with `~~`. `2026/27` is allowed.
- Runs that publish to the same folder take turns.
