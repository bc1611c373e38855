import test_tabs
import server/scenarios
import ./account { signed_in }
import ./main { play }

test "a lead names the wind farm, and picks a time zone that exists" with scenarios, test_tabs {
  play(() => {
    lead = signed_in("admin")
    tab = lead.open_tab("/setup?part=farm")
    tab.type("Name", "Black Law")
    tab.type(test_tabs.css("select"), "Europe/London")
    tab.click("Save")
    saved = lead.send(Server.farm.details())
    expect saved == Farm { name: "Black Law", time_zone: "Europe/London" }

    moving = Edit.of(saved, Farm { ..saved, time_zone: "Mars/Olympus" })
    expect lead.send(Server.farm.update(moving)) fails e
      and e.message == "Choose a time zone from the list."
  })
}
