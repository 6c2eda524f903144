// Which corrections of a sheet count as deciding its unresolved games.
part of rounds

// This is the usual way to decide a game. New lines from unresolved pupils, which name nobody whose
// round is settled, leave every settled result standing.
pub proof fn deciding_games_leaves_the_rest(sheet: [Line], added: [Line], corrected: [Line]) {
  require corrected == sheet + added

  claim if Round(sheet) returns now and Round(corrected) returns later {
    if every line in added { now.is_open_to(line) } { now.could_become(later) }
  }

  if Round(sheet) returns now
      and Round(corrected) returns later
      and added.all(line => now.is_open_to(line)) {
    prove every pupil: PupilId {
      if now.outcome(pupil) is not :unresolved { now.is_untouched(later, pupil) }
    } by {
      other_lines_stay(sheet, added, corrected, pupil)
    }
  }
}

spec fn Round.is_open_to(self, line: Line) -> Bool {
  @outcome(line.pupil) is :unresolved
    and if line.opponent is some(named) { @outcome(named) is :unresolved }
}

spec fn Round.is_untouched(self, later: Round, pupil: PupilId) -> Bool {
  later.versions.get(pupil) == @versions.get(pupil)
    and (@named.has(pupil) or not later.named.has(pupil))
}

proof fn other_lines_stay(sheet: [Line], added: [Line], corrected: [Line], pupil: PupilId) {
  require corrected == sheet + added,
    every line in added { line.pupil != pupil and line.opponent != pupil }

  claim if Round(sheet) returns now and Round(corrected) returns later {
    now.is_untouched(later, pupil)
  }

  prove every line in sheet {
    if line.pupil == pupil {
      sheets.is_corrected(line, corrected) == sheets.is_corrected(line, sheet)
    }
  }

  prove own_lines(added, corrected, pupil).is_empty()
}

spec fn own_lines(lines: [Line], sheet: [Line], pupil: PupilId) -> [Line] {
  lines.filter(line => line.pupil == pupil and not sheets.is_corrected(line, sheet))
}

proof fn own_lines_are_in_force(lines: [Line], sheet: [Line], pupil: PupilId) {
  spec in_force = lines.filter(line => not sheets.is_corrected(line, sheet))
  claim in_force.filter(line => line.pupil == pupil) == own_lines(lines, sheet, pupil)

  if lines.size > 0 {
    own_lines_are_in_force(lines[..lines.size - 1], sheet, pupil)
  }
}
