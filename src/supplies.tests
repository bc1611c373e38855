import test_tabs { css }
import server/scenarios
import ./account { signed_in }
import ./main { play }

with scenarios, test_tabs

test "batteries and cards are listed apart, each with the nights that it lasts" {
  play(() => {
    tab = signed_in("admin").open_tab("/setup?part=batteries")
    tab.type("Name", "Standard")
    tab.type("Nights it lasts", "0")
    tab.click("Add battery")
    expect tab.is_visible("Enter a number from 1 to 366.")
    tab.type("Nights it lasts", "14")
    tab.click("Add battery")

    tab.click("Cards")
    tab.type("Name", "Standard")
    tab.type("Nights it lasts", "1")
    tab.click("Add card")
    expect tab.texts(css("li strong, li small")) == ["Standard", "Lasts 1 night"]
    tab.click("Remove Standard")
    tab.click("Remove")
    expect tab.count(css("li strong")) == 0

    tab.click("Batteries")
    expect tab.texts(css("li strong, li small")) == ["Standard", "Lasts 14 nights"]
  })
}

test "two leads who edit the same battery don't undo each other" {
  play(() => {
    lead = signed_in("admin")
    original = SupplyDetails { name: "Alkaline", nights: 14 }
    lead.send(Server.supplies.add(:battery, original))
    id = lead.send(Server.supplies.list())[0].id
    _ = lead.send(Server.supplies.update(id, Edit.of(original, SupplyDetails {
      ..original,
      nights: 9,
    })))

    renaming = Edit.of(original, SupplyDetails { ..original, name: "D cells" })
    expect lead.send(Server.supplies.update(id, renaming)) fails e and e.code == "changed_elsewhere"
    expect lead.send(Server.supplies.list())[0].details.nights == 9
  })
}
