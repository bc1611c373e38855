import test_tabs { css }
import server/scenarios { wait }
import ./account { signed_in }
import ./main { play }
import ./survey { set_up }

with scenarios, test_tabs

test "a lead adds recorders, and can't rename one to another's name" {
  play(() => {
    tab = signed_in("admin").open_tab("/setup?part=recorders")
    tab.type("Names", "R1, R2, R3")
    tab.click("Add recorders")
    tab.click("Edit R2")
    tab.type("Name", " r1")
    tab.click("Save")
    expect tab.has_text(css("dialog"), "There's already a recorder called")

    tab.type("Name", "Spare")
    tab.click("Save")
    tab.click("Remove R3")
    tab.click("Remove")
    expect tab.texts(css("li strong")) == ["R1", "Spare"]
  })
}

test "removing a recorder is stopped once if another lead has edited it meanwhile" {
  play(() => {
    lead = set_up().lead
    tab = lead.open_tab("/setup?part=recorders")
    other = lead.open_tab("/setup?part=recorders", browser: "laptop")
    other.click("Edit R1")
    other.type("Model or serial number", "SM4")
    other.click("Save")
    wait(each(0s, 5s))
    tab.click("Remove R1")
    tab.click("Remove")
    expect tab.has_text(css("body"), "has changed since")
    expect tab.texts(css("li strong, li small")) == ["R1", "SM4", "R2", "R3"]

    wait(5s)
    tab.click("Remove R1")
    tab.click("Remove")
    expect tab.texts(css("li strong")) == ["R2", "R3"]
  })
}

test "a list of names can have 2,000 characters, and no more" {
  play(() => {
    tab = signed_in("admin").open_tab("/setup?part=recorders")
    tab.type("Names", "A" + ",".repeat(2_000))
    tab.click("Add recorders")
    expect tab.is_visible("Add fewer at a time.") and tab.count(css("li strong")) == 0

    tab.type("Names", "A" + ",".repeat(1_999))
    tab.click("Add recorders")
    expect tab.texts(css("li strong")) == ["A"]
  })
}

test "names that were typed for turbines aren't offered for recorders" {
  play(() => {
    tab = signed_in("admin").open_tab("/setup?part=turbines")
    tab.type("Names", "T1, T2")
    if each(false, true) { tab.reload() }
    tab.click(css("[role=tab]", text: "Recorders"))
    expect tab.value("Names") == ""
  })
}
