// Checks the players' versions of a round against each other.
part proofs/corrections

import ./points { Score }
import ./sheets { Line, PupilId, Result }

// What a round comes to for one pupil. One who isn't on the sheet at all is settled as absent.
pub type Outcome = settled(result: Result, opponent: PupilId?) | unresolved

pub fn Outcome.score(self) -> Score {
  match self {
    :settled(agreed, _) => Score.exactly(agreed.points)
    :unresolved => Score { low: 0, high: 1 }
  }
}

// Whether the pupil is known to have taken part in the round.
pub fn Outcome.is_result(self) -> Bool { self is :settled(agreed, _) and agreed != :absent }

// Returns who sat across the board. Nobody did in a bye or a forfeit.
pub fn Outcome.opponent_met(self) -> PupilId? {
  if self is :settled(:win | :draw | :loss, opponent) { opponent } else { none }
}

// Whether these can be the two sides of one game. Both forfeit if neither comes.
table are_compatible(mine: Result, theirs: Result) -> Bool {
  :win          | :loss                         => true
  :draw         | :draw                         => true
  :loss         | :win                          => true
  :forfeit_win  | :forfeit_loss                 => true
  :forfeit_loss | :forfeit_win or :forfeit_loss => true
  _             | _                             => false
}

// Two results fit if both are of a played game or both of a forfeit, and they share one point.
claim every mine: Result {
  every theirs: Result {
    spec played = [Result.win, :draw, :loss]
    are_compatible(mine, theirs)
      == (mine.has_opponent
        and theirs.has_opponent
        and played.has(mine) == played.has(theirs)
        and (mine.points + theirs.points == 1
          or (mine == :forfeit_loss and theirs == :forfeit_loss)))
  }
}

pub type Round {
  // The lines in force, by the pupil whose version they are.
  versions: Map<PupilId, List<Line>>,
  // Those whom a line in force gives as its opponent.
  named: Set<PupilId>,
}
  claim every pupil, lines in @versions {
    every line in lines { line.pupil == pupil }
  }

pub fn Round.new(sheet: [Line]) -> Round {
  claim every pupil: PupilId {
    result.named.has(pupil) == any line in sheet {
      line.opponent == pupil and not sheets.is_corrected(line, sheet)
    }
  }

  claim every pupil: PupilId {
    result.versions.has(pupil) == (own_lines(sheet, sheet, pupil).size > 0)
  }

  claim every pupil, lines in result.versions { lines == own_lines(sheet, sheet, pupil) }

  lines = sheets.in_force(sheet)
  prove every pupil: PupilId {
    lines.filter(line => line.pupil == pupil) == own_lines(sheet, sheet, pupil)
  } by {
    own_lines_are_in_force(sheet, sheet, pupil)
  }

  Round {
    versions: lines.group_by(line => line.pupil),
    named: Set.of(lines.filter_map(line => line.opponent)),
  }
}

// Returns none if the pupil has no line, or has lines that disagree with each other.
fn Round.version_of(self, pupil: PupilId) -> Line? {
  lines = try @versions.get(pupil)
  first = try lines.first()
  if lines.all(line => line.result == first.result and line.opponent == first.opponent) {
    first
  } else {
    none
  }
}

fn Round.is_confirmed(self, mine: Line) -> Bool {
  // A bye has no second version, so it stands unless somebody says that they had this opponent.
  opponent = mine.opponent else return not @named.has(mine.pupil)
  theirs = @version_of(opponent) else return false
  theirs.opponent == mine.pupil and are_compatible(mine.result, theirs.result)
}

pub fn Round.outcome(self, pupil: PupilId) -> Outcome {
  if not @versions.has(pupil) and not @named.has(pupil) { return :settled(:absent, none) }
  mine = @version_of(pupil) else return :unresolved
  if @is_confirmed(mine) { :settled(mine.result, mine.opponent) } else { :unresolved }
}

pub spec fn Round.has_player(self, pupil: PupilId) -> Bool {
  @outcome(pupil) is not :settled(:absent, _)
}

// Whether deciding some or all of the unresolved games could turn this round into the other. Every
// settled result stands, and an unresolved pupil may end up with any result and any opponent.
pub spec fn Round.could_become(self, later: Round) -> Bool {
  every pupil: PupilId {
    @outcome(pupil) is :unresolved or later.outcome(pupil) == @outcome(pupil)
  }
}

pub spec fn could_become(now: [Round], later: [Round]) -> Bool {
  now.size == later.size and every at, round in now { round.could_become(later[at]) }
}

// Returns everyone who took part in the round, or may have.
pub fn Round.players(self) -> List<PupilId> {
  claim every pupil: PupilId { result.has(pupil) == @has_player(pupil) }
  claim result.all_distinct(pupil => pupil)

  mentioned = Set.of(@versions.keys()).union(@named)
  mentioned.keys().filter(pupil => @outcome(pupil) is not :settled(:absent, _))
}

pub fn Round.lines_from(self, pupil: PupilId) -> List<Line> { @versions.get(pupil) else [] }

// Returns the two players of each unresolved game, once. An unresolved pupil who is in no such
// game, because they report two kinds of bye, is listed alone.
pub fn Round.disputes(self) -> List<List<PupilId>> {
  var disputes = Set<List<PupilId>>()
  for pupil, lines in @versions {
    if @outcome(pupil) is not :unresolved { continue }
    opponents = lines.filter_map(line => line.opponent)
    for opponent in opponents { disputes.add([pupil, opponent].sorted()) }
    if opponents.is_empty() and not @named.has(pupil) { disputes.add([pupil]) }
  }

  disputes.keys().sorted()
}

// A pupil's result is settled only if every line of theirs that's in force gives that result.
pub proof fn nobody_is_overruled(sheet: [Line], line: Line) {
  require sheet.has(line), not sheets.is_corrected(line, sheet)

  claim if Round(sheet) returns round {
    if round.outcome(line.pupil) is :settled(agreed, opponent) {
      agreed == line.result and opponent == line.opponent
    }
  }
}

// A game is settled for both of its players or for neither. However many lines report it, it gives
// out one point between them, or none if both forfeit.
pub proof fn a_game_counts_once(sheet: [Line], pupil: PupilId) {
  claim if Round(sheet) returns round {
    if round.outcome(pupil) is :settled(mine, some(opponent)) {
      round.outcome(opponent) is :settled(theirs, some(other))
        and other == pupil
        and (mine.points + theirs.points == 1
          or (mine == :forfeit_loss and theirs == :forfeit_loss))
    }
  }
}

// Nobody is given a result on another player's word alone.
pub proof fn a_result_needs_its_own_line(sheet: [Line], pupil: PupilId) {
  require every line in sheet { line.pupil != pupil }

  claim if Round(sheet) returns round {
    round.outcome(pupil) is :unresolved | :settled(:absent, none)
  }
}

// Whether this line is in force, and every other line of that pupil's that's in force repeats it.
spec fn is_only_version(line: Line, sheet: [Line]) -> Bool {
  sheet.has(line) and not sheets.is_corrected(line, sheet) and every other in sheet {
    if other.pupil == line.pupil and not sheets.is_corrected(other, sheet) {
      other.result == line.result and other.opponent == line.opponent
    }
  }
}

proof fn only_version_is_found(sheet: [Line], line: Line) {
  require is_only_version(line, sheet)

  claim if Round(sheet) returns round {
    round.version_of(line.pupil) is some(found)
      and found.pupil == line.pupil
      and found.result == line.result
      and found.opponent == line.opponent
  }

  // The pupil's lines in force include this one.
  prove if Round(sheet) returns round {
    round.versions.get(line.pupil) is some(lines) and lines.size > 0
  }
}

// A game that both players agree on does count, whatever else is on the sheet.
pub proof fn an_agreed_game_counts(sheet: [Line], mine: Line, theirs: Line) {
  require is_only_version(mine, sheet), is_only_version(theirs, sheet)
  require mine.opponent == theirs.pupil, theirs.opponent == mine.pupil
  require are_compatible(mine.result, theirs.result)

  claim if Round(sheet) returns round {
    round.outcome(mine.pupil) == :settled(mine.result, mine.opponent)
  }

  // The outcome looks up both players' versions, and finds these two.
  only_version_is_found(sheet, mine)
  only_version_is_found(sheet, theirs)
}

spec fn is_named(pupil: PupilId, sheet: [Line]) -> Bool {
  any line in sheet {
    line.opponent == pupil and not sheets.is_corrected(line, sheet)
  }
}

// Nobody gets a bye, or is taken as absent, while someone reports a game against them.
pub proof fn a_named_pupil_has_no_bye(sheet: [Line], pupil: PupilId) {
  require is_named(pupil, sheet)

  claim if Round(sheet) returns round { round.outcome(pupil) is not :settled(_, none) }
}

// A bye or an absence that nobody disputes does count.
pub proof fn an_undisputed_bye_counts(sheet: [Line], line: Line) {
  require is_only_version(line, sheet), line.opponent is none, not is_named(line.pupil, sheet)

  claim if Round(sheet) returns round { round.outcome(line.pupil) == :settled(line.result, none) }

  only_version_is_found(sheet, line)
}

// A round has no doubts about a pupil whom it doesn't mention.
pub proof fn an_unmentioned_pupil_is_absent(sheet: [Line], pupil: PupilId) {
  require not is_named(pupil, sheet), every line in sheet { line.pupil != pupil }

  claim if Round(sheet) returns round { round.outcome(pupil) == :settled(:absent, none) }
}
