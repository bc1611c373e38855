import test_tabs { css }
import server/scenarios
import ./account { signed_in }
import ./main { play }

with scenarios, test_tabs

test "a lead adds turbines all at once, and then edits one and removes another" {
  play(() => {
    tab = signed_in("admin").open_tab("/setup?part=turbines")
    tab.type("Names", "T10, T2,, T1 ")
    tab.click("Add turbines")
    expect tab.texts(css("li strong")) == ["T1", "T2", "T10"]

    tab.click("Edit T2")
    tab.type("Grid reference, access or habitat", "By the burn")
    tab.click("Save")
    tab.click("Remove T1")
    tab.click("Remove")
    expect tab.texts(css("li strong, li small")) == ["T2", "By the burn", "T10"]
  })
}

test "if one of the names is taken, none of them is added" {
  play(() => {
    lead = signed_in("admin")
    lead.send(Server.turbines.add("T1"))
    tab = lead.open_tab("/setup?part=turbines")
    tab.type("Names", "T2, t1")
    tab.click("Add turbines")
    expect tab.is_visible("There's already a turbine called t1.")
    expect tab.texts(css("li strong")) == ["T1"] and tab.value("Names") == "T2, t1"
  })
}

test "a list needs at least one name, and each can have 60 characters" {
  play(() => {
    tab = signed_in("admin").open_tab("/setup?part=turbines")
    for (names, reason) in [
      (Text(" , ,"), "Enter at least one name."),
      ("T7, {"x".repeat(61)}", "Keep each name to 60 characters."),
    ] {
      tab.type("Names", names)
      tab.click("Add turbines")
      expect tab.is_visible(reason) and tab.count(css("li strong")) == 0
    }

    tab.type("Names", "é".repeat(60))
    tab.click("Add turbines")
    expect tab.texts(css("li strong")) == ["é".repeat(60)]
  })
}
