// Names that look the same count as the same, wherever two have to differ.
import calls { Edit }
import server/scenarios { TestClient }
import ./account { signed_in }
import ./main { play }
import ./people { invited, taken, try_inviting, try_renaming }
import ./turbines

with scenarios

test "a person's name is taken, whatever spaces or invisible characters it's typed with" {
  play(() => {
    (admin, _) = (signed_in("admin"), invited("Bo"))
    expect try_inviting(admin, "ann", "Ann Lee") == ""
    twins: List<Text> = ["Ann  Lee", "Ann\u{a0}Lee", "Ann Lee\u{200b}", "Ann L\u{ad}ee"]
    for twin in twins {
      expect try_inviting(admin, "other", twin) == taken
      expect try_renaming(admin, "bo", twin) == taken
    }

    expect try_inviting(admin, "other", "AnnLee") == ""
  })
}

test "two turbines can't both show as WTG 1" {
  play(() => {
    lead = signed_in("admin")
    lead.send(Server.turbines.add("WTG 1"))
    expect lead.send(Server.turbines.add("wtg\u{a0}1")) fails e
      and e.message == "There's already a turbine called wtg\u{a0}1."
  })
}
