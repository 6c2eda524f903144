// chess-table SEASON
//
// Prints a district's standings. RESULTS_URL and ROSTER_URL say where the two services are.
import cli
import io
import ./plain_text
import ./reports { Report }
import ./results_server { ResultsServer }
import ./roster_service { RosterService }

// Builds a season's chess standings from the servers at RESULTS_URL and ROSTER_URL.
data Options {
  season: Text,  // the season's id, such as 2026-27
}

Options is cli.Cli { season as "SEASON" }

// The ways that a run can fail. Each one holds the message for the user.
type Failure = bad_setting(LogLine) | not_fetched(LogLine)

fn fetch_report(results: ResultsServer, pupils: RosterService, season_id: Str) -> Report {
  roster = pupils.roster(season_id) catch e {
    fail Failure.not_fetched("can't get the roster: {e}")
  }

  season = results.season(season_id) catch e {
    fail Failure.not_fetched("can't get the results: {e}")
  }

  reports.build(season, roster)
}

fn run(options: Options) {
  results = results_server.configured() catch e { fail Failure.bad_setting("{e}") }
  pupils = roster_service.configured() catch e { fail Failure.bad_setting("{e}") }
  Console.print(plain_text.render(fetch_report(results, pupils, options.season)).trim_end())
}

fn main() -> u8 {
  options = cli.read<Options>("chess-table") catch e { return cli.report(e) }
  run(options) catch failure {
    return match failure {
      :not_fetched(message) => io.report(1, "chess-table: {message}")
      :bad_setting(message) => io.report(2, "chess-table: {message}")
    }
  }

  0
}
