import test_tabs { css }
import server/scenarios
import ./account { signed_in }
import ./august {
  collection, find, flooded, last_august, mishap, moved_to_t2, ran_out, setting_out,
  ten_nights_covered,
}
import ./findings
import ./main { play }
import ./records { Report }
import ./survey { Survey, log_all }

with scenarios, test_tabs

test "batteries and cards are listed apart, each with the nights that it lasts" {
  play(() => {
    tab = signed_in("admin").open_tab("/setup?part=batteries")
    tab.type("Name", "Standard")
    tab.type("Nights it lasts", "0")
    tab.click("Add battery")
    expect tab.is_visible("Enter a number from 1 to 366.")
    tab.type("Nights it lasts", "14")
    tab.click("Add battery")

    tab.click("Cards")
    tab.type("Name", "Standard")
    tab.type("Nights it lasts", "1")
    tab.click("Add card")
    expect tab.texts(css("li strong, li small")) == ["Standard", "Lasts 1 night"]
    tab.click("Remove Standard")
    tab.click("Remove")
    expect tab.count(css("li strong")) == 0

    tab.click("Batteries")
    expect tab.texts(css("li strong, li small")) == ["Standard", "Lasts 14 nights"]
  })
}

test "two leads who edit the same battery don't undo each other" {
  play(() => {
    lead = signed_in("admin")
    original = SupplyDetails { name: "Alkaline", nights: 14 }
    lead.send(Server.supplies.add(:battery, original))
    id = lead.send(Server.supplies.list())[0].id
    _ = lead.send(Server.supplies.update(id, Edit.of(original, SupplyDetails {
      ..original,
      nights: 9,
    })))

    renaming = Edit.of(original, SupplyDetails { ..original, name: "D cells" })
    expect lead.send(Server.supplies.update(id, renaming)) fails e and e.code == "changed_elsewhere"
    expect lead.send(Server.supplies.list())[0].details.nights == 9
  })
}

// ## What ran out early

// What the setup says of Alkaline and Lithium, or of the cards Huge, Large, Small and Tiny.
fn lives(survey: Survey, part: Str) -> List<Text> {
  survey.lead.open_tab("/setup?part={part}").texts(css("li small"))
}

test "a fitting that ran out early counts once, by its earliest finding that stands" {
  play(() => {
    survey = ten_nights_covered()
    _ = find(survey, mishap("Flooded", 2))
    [later, earlier] = [6, 4].map(day => find(survey, ran_out(:batteries, day))) else never
    expect lives(survey, "batteries")
      == ["Lasts 6 nights", "Lasts 20 nights · 1 ran out early, after 3 nights"]
    expect lives(survey, "cards")[0] == "Lasts 20 nights"

    survey.lead.send(Server.findings.strike_out(earlier, "Wrong night"))
    expect lives(survey, "batteries")[1] == "Lasts 20 nights · 1 ran out early, after 5 nights"
    survey.lead.send(Server.findings.strike_out(later, "Wrong recorder"))
    expect lives(survey, "batteries")[1] == "Lasts 20 nights"
  })
}

test "batteries last only the nights at a turbine since they were fitted" {
  play(() => {
    survey = moved_to_t2()
    _ = find(survey, ran_out(:batteries, 7))
    expect lives(survey, "batteries")[1] == "Lasts 20 nights · 1 ran out early, after 5 nights"
    _ = find(survey, ran_out(:batteries, 8))
    expect lives(survey, "batteries")[1]
      == "Lasts 20 nights · 2 ran out early, the soonest after 0 nights"
  })
}

test "a card is only early if it should still have had room that night" {
  (first, life) = each(
    (5, "Lasts 3 nights"),
    (4, "Lasts 3 nights"),
    (3, "Lasts 3 nights · 1 ran out early, after 2 nights"),
  )

  play(() => {
    survey = flooded()
    _ = find(survey, ran_out(:card, first))
    expect lives(survey, "cards") == ["Lasts 20 nights", "Lasts 12 nights", "Lasts 4 nights", life]
  })
}

test "of two fittings on one day, it's the second that ran out" {
  play(() => {
    survey = last_august()
    second = Report { ..setting_out(survey), battery_id: survey.id("Alkaline") }
    _ = log_all(survey.ann, [setting_out(survey), second, collection(survey, 11)])
    _ = find(survey, ran_out(:batteries, 2))
    expect lives(survey, "batteries")
      == ["Lasts 6 nights · 1 ran out early, after 1 night", "Lasts 20 nights"]
  })
}
