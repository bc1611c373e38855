import tasks
import test_tabs { css, open_tab }
import server/scenarios { TestClient, anonymous, checkpoint, start, wait }
import ./account { mailed_code, sign_in_by_form, signed_in }
import ./answers { refusal }
import ./main { play }
import ./people
import ./reset
import ./roles { Role }
import ./survey { two_out }

// Returns someone whom the admin has invited, and their account's id.
pub fn invited(name: Str, role: Role = :surveyor) -> (TestClient, Text) {
  (admin, since) = (signed_in("admin"), checkpoint())
  login = name.lower_ascii()
  admin.send(Server.people.invite(name, "{login}@example.com", role))
  anonymous().send(Server.reset.set_password(mailed_code(name, since), "a-password"))
  (signed_in(login), id_of(admin, login))
}

fn id_of(staff: TestClient, name: Str) -> Text {
  everyone = staff.send(Server.people.list())
  copy (everyone.first_where(it => it.email == "{name}@example.com") else panic("not listed")).id
}

test "an admin invites someone as a lead, demotes them, and disables them"
    with scenarios, test_tabs {
  play(() => {
    (office, since) = (signed_in("admin").open_tab("/"), checkpoint())
    office.click("People")
    office.type("Their name", "ann")
    office.type("Their email", "ann@example.com")
    office.type("Their role", "lead")
    office.click("Invite")
    anonymous().send(Server.reset.set_password(mailed_code("ann", since), "a-password"))

    ann = signed_in("ann")
    expect ann.send(Server.people.list()).size == 2
    office.click("Change ann@example.com")
    office.click("Make surveyor")
    expect ann.send(Server.people.list()) fails e and e.kind is :forbidden
    office.click("Change ann@example.com")
    office.click("Disable")
    expect ann.send(Server.people.list()) fails e and e.kind is :signed_out
  })
}

test "a lead can't give a role, or change their equals or an admin" with scenarios {
  play(() => {
    ((ann, _), _) = (invited("ann", :lead), invited("bo", :lead))
    inviting = Server.people.invite("cy", "cy@example.com", :lead)
    expect ann.send(inviting) fails e and e.kind is :forbidden
    for person in ann.send(Server.people.list()) {
      expect ann.send(Server.people.set_disabled(person.id, true)) fails e and e.kind is :forbidden
    }
  })
}

test "an admin can disable another, even the first, but not themselves" with scenarios {
  play(() => {
    ((ann, ann_id), first) = (invited("ann", :admin), signed_in("admin"))
    ann.send(Server.people.set_disabled(id_of(ann, "admin"), true))
    expect first.send(Server.people.list()) fails e and e.kind is :signed_out
    expect ann.send(Server.people.set_disabled(ann_id, true)) fails e and e.kind is :forbidden
  })
}

test "a lead can put a name right, and a surveyor can't" with scenarios, test_tabs {
  play(() => {
    (ann, ann_id) = invited("ann")
    expect ann.send(Server.people.rename(ann_id, Edit.of("ann", "Bo"))) fails e
      and e.kind is :forbidden

    office = signed_in("admin").open_tab("/people")
    office.click("Change ann@example.com")
    office.click("Rename")
    office.type("Name on their visits", "Ann Reid")
    office.click("Save")
    expect ann.send(Server.account.my_name()) == "Ann Reid"
  })
}

test "someone who is disabled and renamed keeps their visits, and their password once enabled"
    with scenarios, test_tabs {
  play(() => {
    survey = two_out()
    office = survey.lead.open_tab("/people")
    office.click("Change ann@example.com")
    office.click("Disable")
    office.click("Change ann@example.com")
    office.click("Rename")
    office.type("Name on their visits", "Ann Reid")
    office.click("Save")
    expect survey.bo.open_tab("/visits").texts(css("tbody td:nth-child(8)"))
      == ["Ann Reid", "Ann Reid"]

    tab = open_tab("/", browser: "phone")
    sign_in_by_form(tab, "ann", "a-password")
    expect not tab.is_visible("Account menu")
    office.click("Change ann@example.com")
    office.click("Enable")
    sign_in_by_form(tab, "ann", "a-password")
    expect tab.is_visible("Account menu") and tab.is_visible("Ann Reid")
  })
}

// The store's rules let a lead remove any name, so this is what keeps a visit from losing its own.
test "an invitation can be withdrawn only until it's accepted" with scenarios {
  play(() => {
    ((ann, ann_id), admin) = (invited("ann"), signed_in("admin"))
    admin.send(Server.people.invite("bo", "bo@example.com", :surveyor))
    admin.send(Server.people.withdraw(id_of(admin, "bo")))
    expect admin.send(Server.people.withdraw(ann_id)) fails _
    expect admin.send(Server.people.invite("Eve", "ann@example.com", :surveyor)) fails _
    expect admin.send(Server.people.list()).map(person => person.name) == ["Admin", "ann"]
    expect ann.send(Server.account.my_name()) == "ann"
  })
}

// ## Names

pub fn try_renaming(staff: TestClient, login: Str, name: UserName) -> Text {
  id = id_of(staff, login)
  saved =
    staff.send(Server.people.list()).first_where(it => it.id == id)?.name else panic("not listed")
  refusal(staff, Server.people.rename(id, Edit.of(saved, name)))
}

pub fn try_inviting(staff: TestClient, login: Str, name: UserName) -> Text {
  refusal(staff, Server.people.invite(name, "{login}@example.com", :surveyor))
}

pub const taken = "That name is taken. Add a surname or an initial."

test "a name is taken for as long as another account has it" with scenarios {
  play(() => {
    ((_, ann_id), (lead, _)) = (invited("Ann"), invited("Lee", :lead))
    since = checkpoint()
    for is_disabled in [false, true] {
      lead.send(Server.people.set_disabled(ann_id, is_disabled))
      expect try_renaming(lead, "lee", "ANN") == taken
      expect try_inviting(lead, "other", " ann ") == taken
    }

    wait(1m)
    expect since.outgoing_calls("MAIL other@example.com").is_empty()
    expect lead.send(Server.people.list()).map(it => it.name) == ["Admin", "Ann", "Lee"]

    expect try_renaming(lead, "ann", "ANN") == ""
    expect try_renaming(lead, "ann", "Ann Lee") == ""
    expect try_inviting(lead, "other", "Ann") == ""
    expect not mailed_code("other", since).is_empty()
  })
}

test "an invitation holds its name until it's withdrawn, and can be sent again" with scenarios {
  play(() => {
    admin = signed_in("admin")
    expect try_inviting(admin, "ann", "Åsa") == ""
    expect try_inviting(admin, "bo", "åsa") == taken
    admin.send(Server.people.withdraw(id_of(admin, "ann")))
    expect try_inviting(admin, "bo", "åsa") == ""
    wait(1m)

    // A refusal leaves the last link working.
    since = checkpoint()
    expect try_inviting(admin, "bo", "åsa") == ""
    code = mailed_code("bo", since)
    expect try_inviting(admin, "bo", "Admin") == taken
    anonymous().send(Server.reset.set_password(code, "a-password"))
    expect signed_in("bo").send(Server.account.my_name()) == "åsa"
  })
}

test "a start-up admin is let in, and a shared name is kept until it's changed" with scenarios {
  play(() => {
    first = signed_in("admin")
    expect try_renaming(first, "admin", "Ada") == "" and try_inviting(first, "bo", "Admin") == ""
    start(["ADMIN_EMAIL=second@example.com"])
    start([])
    second = signed_in("second")
    expect second.send(Server.people.list()).count(it => it.name == "Admin") == 2
    expect try_inviting(second, "bo", "Admin") == ""
    expect try_renaming(second, "second", "Admin") == ""
    expect try_renaming(second, "second", "ADMIN") == taken
    expect try_renaming(second, "second", "Abe") == ""
    expect try_renaming(second, "second", "Admin") == taken
  })
}

test "of three leads who give out one name at once, one succeeds" with scenarios {
  play(() => {
    leads = [signed_in("admin"), invited("ann", :lead).0, invited("bo", :lead).0]
    ann_id = id_of(leads[0], "ann")
    simulate(only: [], () => {
      replies = tasks.map_index(3, i => {
        if i == 1 {
          return leads[i].post_call(Server.people.rename(ann_id, Edit.of("ann", "Cy")))
        }

        leads[i].post_call(Server.people.invite("cy", "cy{i}@example.com", :surveyor))
      })

      expect replies.count(reply => reply.contains(taken)) == 2
    })

    expect leads[0].send(Server.people.list()).count(it => it.name.lower_ascii() == "cy") == 1
  })
}

test "both forms say that a name is taken" with scenarios, test_tabs {
  play(() => {
    _ = invited("Ann")
    office = signed_in("admin").open_tab("/people")
    if each(true, false) {
      office.type("Their name", " ann ")
      office.type("Their email", "other@example.com")
      office.click("Invite")
    } else {
      office.click("Change admin@example.com")
      office.click("Rename")
      office.type("Name on their visits", "ANN")
      office.click("Save")
    }

    expect office.is_visible(taken)
  })
}
