import test_tabs { BrowserTab, css }
import server/scenarios
import ./account { signed_in }
import ./main { play }

with scenarios, test_tabs

fn add_by_form(tab: BrowserTab, name: Str, first_night: Str, last_night: Str, needed: Int) {
  tab.type("Name", name)
  tab.type("First night", first_night)
  tab.type("Last night", last_night)
  tab.type("Nights every turbine needs", "{needed}")
  tab.click("Add season")
}

test "seasons are listed by their first night, and can be edited and removed" {
  play(() => {
    tab = signed_in("admin").open_tab("/setup?part=seasons")
    add_by_form(tab, "Winter", "2027-12-01", "2028-02-29", 5)
    add_by_form(tab, "Spring", "2027-04-01", "2027-04-10", 10)
    expect tab.texts(css("li small")) == [
      "Apr 1 – Apr 10, 2027 · 10 nights at every turbine",
      "Dec 1, 2027 – Feb 29, 2028 · 5 nights at every turbine",
    ]

    tab.click("Edit Winter")
    tab.type(css("dialog input[inputmode]"), "7")
    tab.click("Save")
    expect tab.texts(css("li small"))[1].ends_with("7 nights at every turbine")

    tab.click("Remove Spring")
    tab.click("Remove")
    expect tab.texts(css("li strong")) == ["Winter"]
  })
}

test "a season that couldn't be surveyed is refused, with the reason" {
  play(() => {
    tab = signed_in("admin").open_tab("/setup?part=seasons")
    add_by_form(tab, "Spring", "2027-04-10", "2027-04-09", 1)
    expect tab.has_text(css("form"), "The last night can't be before the first.")
    add_by_form(tab, "Spring", "2027-04-01", "2027-04-10", 11)
    expect tab.has_text(css("form"), "The season doesn't have that many nights.")
    add_by_form(tab, "Spring", "2027-04-01", "2028-04-01", 10)
    expect tab.has_text(css("form"), "A season can't be longer than a year.")
    add_by_form(tab, "Spring", "0027-04-01", "2027-04-10", 10)
    expect tab.has_text(css("form"), "Enter the year in full.")
    add_by_form(tab, "Spring", "1027-04-01", "2027-04-10", 10)
    expect tab.has_text(css("form"), "Check the year.")
    expect tab.count(css("li strong")) == 0
  })
}
