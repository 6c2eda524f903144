// These tests run the real main against fakes of the two services, on a simulated machine.
import json
import tasks
import server/scenarios {
  Behavior, FakeResponse, PeerRequest, Peers, peer_address, read_file, run_command, wait,
  write_file, set_peer, set_peer_behavior,
}

with scenarios

// ## The fake services

const calendar = `
  {"name": "Aragatsotn", "best_events": 2, "events": [
    {"id": "autumn", "name": "Autumn Cup", "rounds": ["2026-10-03"]},
    {"id": "winter", "name": "Winter Cup", "rounds": ["2026-12-05"]}
  ]}
  `

const roster = `
  {"age_groups": ["U12"], "pupils": [
    {"id": "ani", "name": "Անի", "age_group": "U12", "first_school": "Ashtarak",
      "transfers": [{"date": "2026-11-01", "to": "Oshakan"}]},
    {"id": "bab", "name": "Բաբկեն", "age_group": "U12", "first_school": "Byurakan"}
  ]}
  `

const drawn_sheet = `
  {"complete": true, "lines": [
    {"pupil": "ani", "result": "draw", "opponent": "bab"},
    {"pupil": "bab", "result": "draw", "opponent": "ani"}
  ]}
  `

const bye_sheet = `{"complete": true, "lines": [{"pupil": "ani", "result": "bye"}]}`

const both_claim_the_win = `
  {"pupil": "ani", "result": "win", "opponent": "bab"},
  {"pupil": "bab", "result": "win", "opponent": "ani"}
  `

shared type Services { winter_lines: Text = both_claim_the_win, delay_ms: Int = 0 }

fn Services.correct_result(edit self) {
  @winter_lines += `, {"pupil": "ani", "result": "loss", "opponent": "bab", "revision": 1}`
}

fn Services.set_delay(edit self, delay_ms: Int) { @delay_ms = delay_ms }

Services is Peers {
  fn respond(edit self, request: PeerRequest) -> FakeResponse {
    // The token goes to the roster service, and nowhere else.
    expect (request.header("authorization") == "Bearer placeholder") == (request.peer == "roster")
    body: Text = match request.route {
      ["GET", "rosters", "2026-27"] => roster
      ["GET", "seasons", "2026-27", "calendar"] => calendar
      ["GET", "seasons", "2026-27", "events", "autumn", "rounds", "1"] => drawn_sheet
      ["GET", "seasons", "2026-27", "events", "autumn", "rounds", "3"] => bye_sheet
      ["GET", "seasons", "2026-27", "events", "winter", "rounds", "1"] =>
        "\{\"complete\": true, \"lines\": [{@winter_lines}]\}"
      else => return FakeResponse { status: 404 }
    }

    FakeResponse { body, delay_ms: @delay_ms }
  }
}

with Peers = Services {}

const winter_sheet = "/seasons/2026-27/events/winter/rounds/1"

fn with_services(scene: fn()) {
  variables: [Str] = [
    "RESULTS_URL={peer_address("results")}",
    "ROSTER_URL={peer_address("roster")}",
    "ROSTER_TOKEN=placeholder",
  ]
  scenarios.run(main, autostart: false, settings: variables, scene)
}

// ## Printing

const final_tables = """
  Aragatsotn
  Results up to 2026-12-05, from each pupil's best 2 events.

  U12
  Place  Pupil   Id   School    Points  Direct  Opponents   E1   E2
  1      Բաբկեն  bab  Byurakan     1.5       -        0.5  0.5  1.0
  2      Անի     ani  Oshakan      0.5       -        1.5  0.5  0.0

  Schools
  Place  School    Points
  1      Byurakan     1.5
  2      Ashtarak     0.5
  3      Oshakan      0.0

  Events
  """

test "a contradiction keeps places provisional until it's corrected" {
  with_services(() => {
    before = run_command("2026-27")
    expect before.exit_code == 0 and before.stderr == ""
    expect before.stdout.contains("1-2*   Անի     ani  Oshakan   0.5-1.5       ?          ?")
    expect before.stdout.contains("Winter Cup, round 1: Անի (ani) reports a win against")

    Peers.correct_result()
    expect run_command("2026-27").stdout.starts_with(final_tables)
  })
}

test "a sheet that's missing or unfinished is named, and makes every place provisional" {
  behavior = each(
    Behavior { path: winter_sheet, response: :status(404) },
    Behavior { path: winter_sheet, body: drawn_sheet.replace("true", "false") },
  )
  with_services(() => {
    set_peer_behavior("results", behavior)
    printed = run_command("2026-27").stdout
    expect printed.contains("1-2*   Անի") and printed.contains("Winter Cup, round 1: scheduled for")
  })
}

test "each round of an event keeps its own sheet and date, even after one that's missing" {
  with_services(() => {
    body = calendar.replace(`"2026-10-03"`, `"2026-10-30", "2026-10-31", "2026-11-01"`)
    set_peer_behavior("results", Behavior { path: "/seasons/2026-27/calendar", body })
    Peers.correct_result()
    expect run_command("2026-27").stdout.contains("""
      Place  School    Points
      1*     Byurakan     1.5
      2*     Oshakan      1.0
      3*     Ashtarak     0.5

      Sheets that are missing or unfinished
        Autumn Cup, round 2: scheduled for 2026-10-31

      Events
      """)
  })
}

test "a sheet that can't be fetched or read stops the run" {
  behavior = each(
    Behavior { path: winter_sheet, response: :status(500) },
    Behavior { path: winter_sheet, delay: 1h },
    Behavior { path: winter_sheet, body: "<html>" },
    Behavior { path: winter_sheet, body: drawn_sheet.replace("draw", "adjourned") },
  )
  with_services(() => {
    set_peer_behavior("results", behavior)
    ran = run_command("2026-27")
    expect ran.exit_code == 1 and ran.stdout == "" and ran.stderr.contains("event winter, round 1")
  })
}

test "only a 404 means that a sheet is still to come" {
  status: u16 = each(204, 301, 400, 401, 403, 410, 429, 503)
  with_services(() => {
    set_peer_behavior("results", Behavior { path: winter_sheet, response: :status(status) })
    ran = run_command("2026-27")
    expect ran.exit_code == 1 and ran.stdout == "" and ran.stderr.contains("event winter, round 1")
  })
}

test "a calendar that makes no sense is refused" {
  (right, wrong) = each((`"winter"`, `"autumn"`), (`: 2,`, `: 0,`), (`["2026-12-05"]`, "[]"))
  with_services(() => {
    body = calendar.replace(right, wrong)
    set_peer_behavior("results", Behavior { path: "/seasons/2026-27/calendar", body })
    ran = run_command("2026-27")
    expect ran.exit_code == 1 and ran.stdout == "" and ran.stderr.contains("can't get the results")
  })
}

test "nothing is printed without the roster" {
  with_services(() => {
    set_peer("roster", :status(each(401, 404, 503)))
    ran = run_command("2026-27")
    expect ran.exit_code == 1 and ran.stdout == "" and ran.stderr.contains("can't get the roster")
  })
}

test "a wrong season is explained" {
  with_services(() => {
    expect run_command("1999").stderr
      .contains("can't get the roster: the server has no season 1999")
    expect run_command("..").exit_code == 2

    set_peer("results", :status(404))
    expect run_command("2026-27").stderr.contains("can't get the results: the server has no season")
  })
}

test "a season that's given as a file's path is a wrong argument" {
  with_services(() => {
    ran = run_command("./2026-27")
    expect ran.exit_code == 2
    expect ran.stderr.contains("isn't a season's id")
  })
}

test "an event's id that's empty, or another's with a slash, is a mistake in the calendar" {
  id = each(`""`, `"autumn/"`, `"/autumn"`)
  with_services(() => {
    body = calendar.replace(`"winter"`, id)
    set_peer_behavior("results", Behavior { path: "/seasons/2026-27/calendar", body })
    ran = run_command("2026-27")
    expect ran.exit_code == 1 and ran.stderr.contains("events[1].id")
  })
}

table IdPiece | text: Str {
  word        | "Գ7"
  dot         | "."
  slash       | "/"
  backslash   | `\`
  semicolon   | ";"
  query       | "?"
  encoded_dot | "%2e"
  encoded_nul | "%00"
}

test "an id is either refused where it's given, or reaches its server" (pieces: List<IdPiece>) {
  id = pieces.map(piece => piece.text).join("")
  with_services(() => {
    as_season = run_command("'{id}'")
    body = calendar.replace(`"winter"`, json.quote(id))
    set_peer_behavior("results", Behavior { path: "/seasons/2026-27/calendar", body })
    as_event = run_command("2026-27")
    if as_season.exit_code == 2 {
      expect as_event.exit_code == 1 and as_event.stderr.contains("events[1].id")
    } else {
      expect as_season.stderr.contains("the server has no season")
      expect as_event.stdout.contains("Winter Cup, round 1: scheduled for")

      // A server may drop an empty part, and so take this id for another.
      expect not id.split('/').has("")
    }
  })
}

test "an id may have a slash, a dot, a space or Armenian letters" {
  id = each("2026/27", "2026.27", "Գարուն 2027")
  with_services(() => {
    expect run_command("'{id}'").stderr.contains("the server has no season")
  })
}

test "whatever fails, it prints the right tables or none" {
  with_services(() => {
    Peers.correct_result()
    ran = simulate(() => run_command("2026-27"))
    expect ran.stdout.starts_with(final_tables) or (ran.stdout == "" and ran.exit_code != 0)
  })
}

// ## Publishing

const publish_command = "2026-27 --publish site"

fn published_page() -> Text {
  read_file("site/standings.html") else panic("there's no page")
}

test "whatever fails, the page is the whole old one or the whole new one" {
  with_services(() => {
    expect run_command(publish_command).exit_code == 0
    old_page = published_page()

    Peers.correct_result()
    ran = simulate(() => run_command(publish_command))
    page = published_page()

    expect run_command(publish_command).stdout.starts_with(final_tables)
    new_page = published_page()
    expect new_page != old_page
    expect page == new_page or (page == old_page and ran.exit_code != 0)
  })
}

test "a server's failure leaves the published page as it was" {
  (peer, status) = (each("roster", "results"), each(u16(404), 410, 500))
  with_services(() => {
    expect run_command(publish_command).exit_code == 0
    old_page = published_page()

    Peers.correct_result()
    set_peer(peer, :status(status))
    ran = run_command(publish_command)
    expect ran.exit_code == 1 and ran.stdout == "" and published_page() == old_page
  })
}

test "a slow run doesn't undo a correction that a later run has published" {
  with_services(() => {
    // The first run reads the winter sheet after 15 s, and gets the reply after 20 s.
    Peers.set_delay(5000)
    (slow, quick) = tasks.all(
      () => run_command(publish_command),
      () => {
        wait(17s)
        Peers.correct_result()
        Peers.set_delay(0)
        run_command(publish_command)
      },
    )
    expect slow.stdout.contains("Unresolved games") and quick.stdout.starts_with(final_tables)
    expect not published_page().contains("Unresolved games")
  })
}

test "a page that can't be saved is reported" {
  with_services(() => {
    write_file("site", "This is a file, and not a folder.")
    ran = run_command(publish_command)
    expect ran.exit_code == 3 and ran.stdout == "" and ran.stderr.contains("can't publish the page")
  })
}
