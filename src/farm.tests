import json
import test_tabs { css }
import server/scenarios
import ./account { joined, signed_in }
import ./main { play }
import ./survey { clock, set_up }

test "a lead names the wind farm, and picks a time zone that exists" with scenarios, test_tabs {
  play(() => {
    lead = signed_in("admin")
    tab = lead.open_tab("/setup?part=farm")
    tab.type("Name", "Black Law")
    tab.type(css("select"), "Europe/London")
    tab.click("Save")
    saved = lead.send(Server.farm.details())
    expect saved == Farm { name: "Black Law", time_zone: "Europe/London" }

    moving = Edit.of(saved, Farm { ..saved, time_zone: "Mars/Olympus" })
    expect lead.send(Server.farm.update(moving)) fails e
      and e.message == "Choose a time zone from the list."
  })
}

test "a lead sets dusk and dawn, within their limits" with scenarios, test_tabs {
  play(() => {
    lead = signed_in("admin")
    tab = lead.open_tab("/setup?part=farm")
    expect tab.value("Dusk") == "20:00" and tab.value("Dawn") == "06:00"
    for (dusk, dawn, refusal) in [
      ("11:00", "06:00", "Dusk has to be from 14:00 to 23:59."),
      ("13:59", "06:00", "Dusk has to be from 14:00 to 23:59."),
      ("20:00", "09:30", "Dawn has to be from 00:01 to 09:00."),
      ("20:00", "09:01", "Dawn has to be from 00:01 to 09:00."),
      ("20:00", "00:00", "Dawn has to be from 00:01 to 09:00."),
    ] {
      tab.type("Dusk", dusk)
      tab.type("Dawn", dawn)
      tab.click("Save")
      expect tab.is_visible(refusal) and lead.send(Server.farm.details()) == Farm {}
    }

    for (dusk, dawn) in [("14:00", "09:00"), ("23:59", "00:01")] {
      tab.type("Dusk", dusk)
      tab.type("Dawn", dawn)
      tab.click("Save")
      expect lead.send(Server.farm.details()) == Farm { dusk: clock(dusk), dawn: clock(dawn) }
    }
  })
}

test "a surveyor can't change dusk, and no caller can get past the limits" with scenarios {
  play(() => {
    (lead, ann) = (signed_in("admin"), joined("ann"))
    change = Edit.of(Farm {}, Farm { dusk: clock("21:00"), dawn: clock("05:00") })
    expect ann.send(Server.farm.update(change)) fails e and e.kind is :forbidden

    body = "\{\"change\":{json.encode(change)}}"
    expect lead.post("/_calls/farm/update", body.replace("21:00", "11:00"))
      .contains("Dusk has to be")
    expect lead.post("/_calls/farm/update", body.replace("05:00", "09:30"))
      .contains("Dawn has to be")
    expect lead.send(Server.farm.details()) == Farm {}
    expect lead.post("/_calls/farm/update", body).status() == 200
  })
}

test "on a new server, a lead is shown what to set up, and a surveyor is told to wait"
    with scenarios, test_tabs {
  play(() => {
    tab = signed_in("admin").open_tab("/")
    expect tab.count(css(".steps a")) == 6
    tab.click("Say how long memory cards last")
    tab.type("Name", "64 GB")
    tab.type("Nights it lasts", "12")
    tab.click("Add card")
    tab.click("Calendar")
    expect tab.texts(css(".steps a")).last() == "Say how long batteries last"

    surveyor = joined("ann").open_tab("/")
    expect surveyor.has_text(css(".empty"), "once the lead has added a season")
    expect tab.is_visible("Setup") and not surveyor.is_visible("Setup")
  })
}

test "the steps go once they're all done" with scenarios, test_tabs {
  play(() => {
    lead = set_up().lead
    expect lead.open_tab("/").count(css(".steps a")) == 1
    shorter_nights = Farm { dusk: clock("21:00"), dawn: clock("05:00") }
    _ = lead.send(Server.farm.update(Edit.of(Farm {}, shorter_nights)))
    expect lead.open_tab("/").count(css(".steps a")) == 1

    done = each(Farm { name: "Black Law" }, Farm { time_zone: "Europe/London" })
    _ = lead.send(Server.farm.update(Edit.of(shorter_nights, done)))
    expect lead.open_tab("/").count(css(".steps")) == 0
  })
}
