import calls { Edit, Seen }
import server/access_test { Customer }
import server/scenarios { TestClient, anonymous, served_routes }
import server/two_worlds
import ../share/mic_test { MicTest }
import ./account { joined, signed_in }
import ./corrections
import ./findings
import ./main { play }
import ./people { invited }
import ./recorders
import ./records { Loss, Report, Season }
import ./seasons
import ./stays
import ./supplies { SupplyDetails }
import ./survey { Survey, date, ids_by_name }
import ./turbines
import ./visits

// This fails if a surveyor can change what's another's, or use what's only for leads. It finds each
// export by itself.
test "each route keeps users apart" with scenarios {
  set_time_limit(5m)
  access_test.run(play, set_up_users, [
    :shared("/_calls/account/join"),
    :shared("/_calls/reset/*"),
    // The whole team works on one survey.
    :shared("/_calls/forecast/* /_calls/history/* /_calls/nights/* /_calls/farm/steps_left"),
    :shared("/_calls/visits/log /_calls/visits/choices /_calls/visit_form/*"),
    :shared("/_calls/findings/record /_calls/findings/on_recorder /_calls/findings/at_turbine"),
    :shared("/_calls/strays/all"),
    // A correction may name anything in the setup, but only a visit of one's own.
    :shared_reply("/_calls/corrections/correct"),
    :shared_input("/_calls/corrections/correct", "recorder_id"),
    :shared_input("/_calls/corrections/correct", "turbine_id"),
    :shared_input("/_calls/corrections/correct", "battery_id"),
    :shared_input("/_calls/corrections/correct", "card_id"),
    // A stay is reached by a visit of one's own, but it may have anyone's.
    :shared_reply("/_calls/stays/to_move"),
    :shared_input("/_calls/stays/move", "turbine_id"),
  ])
}

// `live` is Stet's own, and runs each query that a page follows as that page's user.
const open_to_visitors: List<Text> = [
  "/_calls/account/join", "/_calls/account/sign_in", "/_calls/live", "/_calls/reset/send_link",
  "/_calls/reset/set_password",
]

// The survey's exports are all `:shared` above, so this is what notices one that's opened to
// anyone.
test "a visitor can do nothing but sign in or choose a password" with scenarios {
  play(() => {
    exports = served_routes().map(route => route.1).filter(path => path.starts_with("/_calls/"))
    expect exports.has("/_calls/history/all")
    expect exports.filter(path => anonymous().post(path, "\{}").status() != 401).sorted()
      == open_to_visitors

    joining = Server.account.join("Eve", "eve@example.com", "a-password", none)
    expect anonymous().send(joining) fails e and e.message == "You need an invitation to join."
  })
}

// The first test lets a `:shared` route send anything. This one plays a scene twice, changing only
// a secret, and fails if any route then sends an outsider something different.
test "only a lead can tell what a surveyor's email address is" with scenarios {
  set_time_limit(5m)
  two_worlds.run(play, worlds => {
    (admin, (bo, _)) = (signed_in("admin"), invited("bo"))
    _ = worlds.secretly_either(
      owner: admin,
      outsiders: [bo, anonymous()],
      () => admin.post_call(Server.people.invite("Ann", "ann@example.com", :surveyor)),
      () => admin.post_call(Server.people.invite("Ann", "amy@example.com", :surveyor)),
    )

    // It can't make up these calls by itself.
    log_a_visit(admin, bo, "bo")
    try_the_setup(admin, bo)
  })
}

// List what a lower role may use after `except`, so that a route that's added later is refused too.
const only_for_admins = """
  /_calls/people/* except /_calls/people/list /_calls/people/invite /_calls/people/withdraw
  /_calls/people/set_disabled /_calls/people/rename
  """

// This is called for each of two users, on one server. If the test can't make an export work, it
// prints a line to add here, and a release waits for that.
fn set_up_users(name: Str) -> Customer {
  (user, signed_out, admin) = (joined(name), joined("old-{name}"), signed_in("admin"))
  expect signed_out.post("/_calls/sign_out", "").status() == 204
  ((clerk, _), (leaver, leaver_id)) =
    (invited("clerk-{name}", :lead), invited("left-{name}", :lead))

  // The test needs a type that it can always remove, so no visit names this one.
  admin.send(Server.supplies.add(:battery, SupplyDetails { name: "a-spare-{name}", nights: 9 }))
  log_a_visit(admin, user, name)
  Customer {
    people: [user],
    staff: [copy admin, copy clerk],  // They may see every user's data.
    staff_only: [
      "/_calls/people/*",
      "/_calls/farm/* except /_calls/farm/steps_left",
      "/_calls/seasons/*",
      "/_calls/turbines/*",
      "/_calls/recorders/*",
      "/_calls/supplies/*",
    ],
    refused: [(signed_out, "/_calls/account/my_name"), (clerk, only_for_admins)],
    leavers: [(leaver, admin.new_call(Server.people.set_disabled(leaver_id, true)))],
  }
}

// The tests can't make up a visit, a correction, a move or a finding that the server would accept,
// so they copy these.
fn log_a_visit(lead: TestClient, surveyor: TestClient, name: Str) {
  (turbine, recorder, battery, card) =
    ("turbine-{name}", "recorder-{name}", "battery-{name}", "card-{name}")
  lead.send(Server.turbines.add("{turbine}, next-{turbine}"))
  lead.send(Server.recorders.add(recorder))
  lead.send(Server.supplies.add(:battery, SupplyDetails { name: battery, nights: 9 }))
  lead.send(Server.supplies.add(:card, SupplyDetails { name: card, nights: 9 }))
  survey = Survey { lead, ann: surveyor, bo: surveyor, ids: ids_by_name(lead) }
  var report = survey.leaving(recorder, turbine, "02-20", battery: battery, card: card)
  id = surveyor.send(Server.visits.log(report))
  for mic_test in MicTest.all {
    corrected = Report { ..report, mic_test, notes: name }
    report = surveyor.send(Server.corrections.correct(id, Edit.of(report, corrected)))
  }

  // This is a stay of its own, so that moving it leaves the corrected visit as it is.
  lone_id = surveyor.send(Server.visits.log(survey.collecting(recorder, turbine, "02-19")))
  seen = Seen.of(surveyor.send(Server.stays.to_move(lone_id)).visits)
  surveyor.send(Server.stays.move(lone_id, seen, survey.id("next-{turbine}")))

  loss = Loss { cause: :other, first_night: date("02-21"), last_night: date("02-22"), note: name }
  _ = surveyor.send(Server.findings.record(report.recorder_id, loss))
}

fn try_the_setup(lead: TestClient, surveyor: TestClient) {
  season = Season {
    name: "Thaw",
    first_night: date("02-20"),
    last_night: date("03-10"),
    nights_needed: 8,
  }

  lead.send(Server.seasons.add(season))
  listed = copy lead.send(Server.seasons.list())[0]
  supply = copy lead.send(Server.supplies.list())[0]
  replies = [
    surveyor.post_call(Server.seasons.add(season)),
    surveyor.post_call(Server.seasons.update(listed.id, Edit.of(season, season))),
    surveyor.post_call(Server.seasons.remove(Seen.of(listed))),
    surveyor.post_call(Server.supplies.remove(Seen.of(supply))),
  ]

  expect replies.all(reply => reply.status() == 403)
}
