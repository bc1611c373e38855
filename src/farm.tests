import test_tabs { css }
import server/scenarios
import ./account { joined, signed_in }
import ./main { play }
import ./survey { set_up }

test "a lead names the wind farm, and picks a time zone that exists" with scenarios, test_tabs {
  play(() => {
    lead = signed_in("admin")
    tab = lead.open_tab("/setup?part=farm")
    tab.type("Name", "Black Law")
    tab.type(css("select"), "Europe/London")
    tab.click("Save")
    saved = lead.send(Server.farm.details())
    expect saved == Farm { name: "Black Law", time_zone: "Europe/London" }

    moving = Edit.of(saved, Farm { ..saved, time_zone: "Mars/Olympus" })
    expect lead.send(Server.farm.update(moving)) fails e
      and e.message == "Choose a time zone from the list."
  })
}

test "on a new server, a lead is shown what to set up, and a surveyor is told to wait"
    with scenarios, test_tabs {
  play(() => {
    tab = signed_in("admin").open_tab("/")
    expect tab.count(css(".steps a")) == 6
    tab.click("Say how long memory cards last")
    tab.type("Name", "64 GB")
    tab.type("Nights it lasts", "12")
    tab.click("Add card")
    tab.click("Calendar")
    expect tab.texts(css(".steps a")).last() == "Say how long batteries last"

    surveyor = joined("ann").open_tab("/")
    expect surveyor.has_text(css(".empty"), "once the lead has added a season")
    expect tab.is_visible("Setup") and not surveyor.is_visible("Setup")
  })
}

test "the steps go once they're all done" with scenarios, test_tabs {
  play(() => {
    lead = set_up().lead
    expect lead.open_tab("/").count(css(".steps a")) == 1
    _ = lead.send(Server.farm.update(Edit.of(Farm {}, Farm { name: "Black Law" })))
    expect lead.open_tab("/").count(css(".steps")) == 0
  })
}
