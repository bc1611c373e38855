import calls { Edit }
import server/access_test { Customer }
import server/scenarios { TestClient, anonymous }
import server/two_worlds
import ./account { joined, signed_in }
import ./main { play }
import ./people { invited }
import ./records { Report }
import ./survey { Survey, ids_by_name }
import ./turbines
import ./recorders
import ./visits
import ./corrections

// This fails if a user can see or change what's another's, or use what's only for staff. It finds
// each export by itself, so keep it when you replace the example. If the app is meant to share
// something, list that here.
test "each route keeps users apart" with scenarios {
  set_time_limit(5m)
  access_test.run(play, set_up_users, [
    :shared("/_calls/account/join"),
    :shared("/_calls/reset/*"),
    // The whole team works on one survey.
    :shared(
      "/_calls/visits/log /_calls/visits/choices /_calls/forecast/* /_calls/history/* /_calls/nights/*"
    ),
    // A correction may name any recorder or turbine, but only a visit of one's own.
    :shared_reply("/_calls/corrections/correct"),
    :shared_input("/_calls/corrections/correct", "change.now.recorder_id"),
    :shared_input("/_calls/corrections/correct", "change.now.turbine_id"),
  ])
}

// The test above lets a `:shared` route send anything. This one plays a scene twice, changing only
// a secret, and fails if any route then sends an outsider something different. Copy it for each
// thing that your app hides, such as a private title or a bid.
test "only staff can tell what a member's email address is" with scenarios {
  set_time_limit(5m)
  two_worlds.run(play, worlds => {
    (admin, (bo, _)) = (signed_in("admin"), invited("bo"))
    _ = worlds.secretly_either(
      owner: admin,
      outsiders: [bo, anonymous()],
      () => admin.post_call(Server.people.invite("Ann", "ann@example.com", :surveyor)),
      () => admin.post_call(Server.people.invite("Ann", "amy@example.com", :surveyor)),
    )
  })
}

// List what a lower role may use after `except`, so that a route that's added later is refused too.
const only_for_admins = """
  /_calls/people/* except /_calls/people/list /_calls/people/invite /_calls/people/withdraw
  /_calls/people/set_disabled /_calls/people/rename
  """

// This is called for each of two users, on one server. If the test can't make an export work, it
// prints a line to add here, and a release waits for that.
fn set_up_users(name: Str) -> Customer {
  (user, signed_out, admin) = (joined(name), joined("old-{name}"), signed_in("admin"))
  expect signed_out.post("/_calls/sign_out", "").status() == 204
  ((clerk, _), (leaver, leaver_id)) =
    (invited("clerk-{name}", :lead), invited("left-{name}", :lead))
  log_a_visit(admin, user, name)
  Customer {
    people: [user],
    staff: [copy admin, copy clerk],  // They may see every user's data.
    staff_only: [
      "/_calls/people/*",
      "/_calls/farm/* except /_calls/farm/steps_left",
      "/_calls/seasons/*",
      "/_calls/turbines/*",
      "/_calls/recorders/*",
      "/_calls/supplies/*",
    ],
    refused: [(signed_out, "/_calls/account/my_name"), (clerk, only_for_admins)],
    leavers: [(leaver, admin.new_call(Server.people.set_disabled(leaver_id, true)))],
  }
}

// The test can't make up a visit that the server would accept, so it copies this one.
fn log_a_visit(lead: TestClient, surveyor: TestClient, name: Str) {
  lead.send(Server.turbines.add("turbine-{name}"))
  lead.send(Server.recorders.add("recorder-{name}"))
  survey = Survey { lead, ann: surveyor, bo: surveyor, ids: ids_by_name(lead) }
  report = survey.leaving("recorder-{name}", "turbine-{name}", "02-20")
  id = surveyor.send(Server.visits.log(report))
  _ = surveyor.send(Server.corrections.correct(id, Edit.of(report, Report {
    ..report,
    notes: name,
  })))
}
