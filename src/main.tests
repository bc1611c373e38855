// Scenes run the real main on a simulated network, disk and clock.
import test_tabs { css, open_tab }
import server/scenarios
import ./account { joined }  // so that stet eval has it
import ./findings
import ./history
import ./records { Loss, Report }
import ./survey { Survey, busy_survey, date, log_all }
import ./turbines

// Starts the server and runs a scene. Put any settings that the server needs here, as in "LIMIT=5".
pub fn play(scene: fn()) {
  settings: [Str] = [
    "ADMIN_EMAIL=admin@example.com",
    "ADMIN_PASSWORD=a-password",
    "SMTP={scenarios.mail_relay_address("smtp")}",
    "MAIL_FROM=app@example.com",
    "SITE_URL=https://app.example",
  ]

  scenarios.run(main, settings: settings, scene)
}

// ## Every screen

fn screens(survey: Survey) -> List<Text> {
  visit_id = survey.ann.send(Server.history.all())[0].id
  [
    "/",
    "/turbines/{survey.id("T2")}",
    "/recorders",
    "/recorders/{survey.id("R2")}",
    "/visits",
    "/visits/new?recorder={survey.id("R2")}",
    "/visits/{visit_id}",
    "/account",
  ]
}

const leads_screens: List<Text> = ["/setup", "/setup?part=seasons", "/people"]

test "a visitor gets the sign-in form at every address, and a surveyor can't open the lead's"
    with scenarios, test_tabs {
  play(() => {
    survey = busy_survey()
    visitor = open_tab("/", browser: "visitor")
    for address in screens(survey) + leads_screens {
      visitor.visit(address)
      expect visitor.is_visible("Sign in") and not visitor.has_text(css("body"), "R2")
    }

    for address in leads_screens {
      expect survey.ann.open_tab(address).texts(css("h1"))
        == ["You don't have permission to do that."]
    }
  })
}

test "every screen fits a phone, even with long names and notes" with scenarios, test_tabs {
  set_time_limit(2m)
  play(() => {
    survey = busy_survey()
    survey.lead.send(
      Server.turbines.add("The met mast by the old quarry track, north of the forestry")
    )
    notes = "Sheep had chewed through the microphone's cable. ".repeat(10)
    _ = log_all(survey.bo, [Report { ..survey.leaving("R2", "T2", "03-01"), notes }])
    loss = Loss { cause: :other, first_night: date("02-23"), note: notes + "x".repeat(200) }
    _ = survey.ann.send(Server.findings.record(survey.id("R2"), loss))
    tab = survey.lead.open_tab("/")
    tab.resize(360, 740)
    own = log_all(survey.lead, [survey.collecting("R3", "T1", "02-20")])[0]
    for address in screens(survey) + leads_screens + ["/visits/{own}", "/visits/{own}/move"] {
      tab.visit(address)
      expect tab.is_visible("Account menu") and not tab.overflows_horizontally(css("html"))
    }
  })
}

test "nothing that a lead clicks or types breaks the page" with scenarios, test_tabs {
  set_time_limit(2m)
  play(() => {
    tab = busy_survey().lead.open_tab(each("/", "/visits/new", "/setup?part=seasons"))
    expect tab.run_random_steps(40) succeeds
  })
}
