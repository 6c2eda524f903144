// A round sheet: each player's own version of one round, along with any corrections.
import json { Json }
import ./points { Points }

pub type PupilId = Text where not it.is_empty(), "can't be empty"

// What a player says happened to them.
pub table Result | points: Points | has_opponent: Bool {
  win            | 1              | true
  draw           | 0.5            | true
  loss           | 0              | true
  forfeit_win    | 1              | true
  forfeit_loss   | 0              | true
  bye            | 1              | false
  half_bye       | 0.5            | false
  absent         | 0              | false
}

// A correction is another line for the same pupil, with a higher revision.
pub data Line { pupil: PupilId, result: Result, opponent: PupilId? = none, revision: Int = 0 }
  where result.has_opponent == (opponent is not none),
    "a game or a forfeit needs an opponent, and nothing else has one",
    opponent != pupil, "a pupil can't be their own opponent"

// `complete` is false while the arbiter is still entering games.
pub data Sheet { complete: Bool, lines: List<Line> }
pub Sheet is Json

pub spec fn is_corrected(line: Line, lines: [Line]) -> Bool {
  any later in lines { later.pupil == line.pupil and later.revision > line.revision }
}

// Returns the lines that no correction has replaced.
pub fn in_force(lines: [Line]) -> List<Line> {
  claim every line in result { lines.has(line) and not is_corrected(line, lines) }
  claim every line in lines { result.has(line) or is_corrected(line, lines) }
  claim result == lines.filter(line => not is_corrected(line, lines))

  by_pupil = lines.group_by(line => line.pupil)
  lines.filter(line => by_pupil[line.pupil].all(other => other.revision <= line.revision))
}
