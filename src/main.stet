// chess-table SEASON [--publish FOLDER]
//
// Prints a district's standings. RESULTS_URL and ROSTER_URL say where the two services are.
import cli
import io
import ./path_ids { SeasonId }
import ./plain_text
import ./reports { Report }
import ./results_server { ResultsServer }
import ./roster_service { RosterService }
import ./web_page

// Builds a season's chess standings from the servers at RESULTS_URL and ROSTER_URL.
data Options {
  season: SeasonId,    // the season's id, such as 2026-27
  publish: cli.File?,  // also save them as standings.html in this folder
}

Options is cli.Cli { season as "SEASON", publish as "--publish FOLDER" }

// The ways that a run can fail. Each one holds the message for the user.
type Failure = bad_setting(LogLine) | not_fetched(LogLine) | not_published(LogLine)

// The page is only saved whole, once the lock has been taken and both servers have answered.
claim before io.save {
  io.lock returned _ and RosterService.roster returned _ and ResultsServer.season returned _
}

claim never uses files except [io.make_folders, io.lock, io.save]

fn fetch_report(results: ResultsServer, pupils: RosterService, season_id: Str) -> Report {
  roster = pupils.roster(season_id) catch e {
    fail Failure.not_fetched("can't get the roster: {e}")
  }

  season = results.season(season_id) catch e {
    fail Failure.not_fetched("can't get the results: {e}")
  }

  reports.build(season, roster)
}

fn publish(folder: Path, fetch: fn() -> Report fails Failure) -> Report {
  io.make_folders(folder)

  // The lock comes before the fetch, or a slow run could save its older results over a newer run's.
  _lock = io.lock("{folder}/")
  report = fetch()
  io.save("{folder}/standings.html", web_page.render(report).text())
  report
}

fn run(options: Options) {
  results = results_server.configured() catch e { fail Failure.bad_setting("{e}") }
  pupils = roster_service.configured() catch e { fail Failure.bad_setting("{e}") }
  report = if options.publish is some(folder) {
    publish(folder.path(), () => fetch_report(results, pupils, options.season)) catch io.Error(e) {
      fail Failure.not_published("can't publish the page: {e}")
    }
  } else {
    fetch_report(results, pupils, options.season)
  }

  Console.print(plain_text.render(report).trim_end())
}

fn main() -> u8 {
  options = cli.read<Options>("chess-table") catch e { return cli.report(e) }
  run(options) catch failure {
    return match failure {
      :not_fetched(message) => io.report(1, "chess-table: {message}")
      :bad_setting(message) => io.report(2, "chess-table: {message}")
      :not_published(message) => io.report(3, "chess-table: {message}")
    }
  }

  0
}
