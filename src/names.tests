// Names that look the same count as the same, wherever two have to differ.
import calls { Edit }
import unicode
import server/scenarios { TestClient }
import ./account { signed_in }
import ./main { play }
import ./name_list { Named }
import ./people { invited, taken, try_inviting, try_renaming }
import ./recorders
import ./records { Name, Season }
import ./seasons
import ./supplies { SupplyDetails }
import ./survey { date }
import ./turbines

with scenarios

test "a person's name is taken, whatever spaces or invisible characters it's typed with" {
  play(() => {
    (admin, _) = (signed_in("admin"), invited("Bo"))
    expect try_inviting(admin, "ann", "Ann Lee") == ""
    twins: List<Text> = ["Ann  Lee", "Ann\u{a0}Lee", "Ann Lee\u{200b}", "Ann L\u{ad}ee"]
    for twin in twins {
      expect try_inviting(admin, "other", twin) == taken
      expect try_renaming(admin, "bo", twin) == taken
    }

    expect try_inviting(admin, "other", "AnnLee") == ""
  })
}

test "two turbines can't both show as WTG 1" {
  play(() => {
    lead = signed_in("admin")
    lead.send(Server.turbines.add("WTG 1"))
    expect lead.send(Server.turbines.add("wtg\u{a0}1")) fails e
      and e.message == "There's already a turbine called wtg\u{a0}1."
  })
}

// ## Every kind of name, however it's typed

table Kind | refusal: Str {
  person   | "That name is taken."
  turbine  | "There's already a turbine called"
  recorder | "There's already a recorder called"
  season   | "There's already a season called"
  battery  | "There's already a type of battery called"
  card     | "There's already a type of card called"
}

// What a reader sees. No two of these are the same name.
table Look  | text: Str {
  two_words | "Ann Lee"
  one_word  | "AnnLee"
  accented  | "Ann Le\u{301}e"
}

table Space   | text: Str {
  plain       | " "
  no_break    | "\u{a0}"
  tab         | "\t"
  thin        | "\u{2009}"
  narrow      | "\u{202f}"
  ideographic | "\u{3000}"
}

table Invisible    | text: Str {
  zero_width_space | "\u{200b}"
  soft_hyphen      | "\u{ad}"
  joiner           | "\u{200d}"
  left_to_right    | "\u{200e}"
  byte_order_mark  | "\u{feff}"
  variation        | "\u{fe0f}"
  delete           | "\u{7f}"
}

type Spaces = List<Space> where 1 <= it.size <= 3
type Hidden = List<(u8, Invisible)> where it.size <= 3

// Each `u8` of `hidden` picks a place among the characters.
data Typing { look: Look, is_upper: Bool, spaces: Spaces, end: Space?, hidden: Hidden }

fn Typing.text(self) -> Text {
  end = @end?.text else ""
  spaced = "{end}{@look.text.replace(" ", @spaces.map(it => Text(it.text)).join(""))}{end}"
  var pieces = List<Text>()
  for c in spaced.chars { pieces.push("{c}") }
  for (at, invisible) in @hidden { pieces.insert(at % (pieces.size + 1), invisible.text) }
  if @is_upper { unicode.upper(pieces.join("")) } else { pieces.join("") }
}

fn season_called(name: Name) -> Season {
  Season { name, first_night: date("02-20"), last_night: date("02-20"), nights_needed: 1 }
}

// `number` gives each person an address of their own.
fn add(lead: TestClient, kind: Kind, name: Text, number: Int) {
  match kind {
    :person => lead.send(Server.people.invite(name, "p{number}@example.com", :surveyor))
    :turbine => lead.send(Server.turbines.add(name))
    :recorder => lead.send(Server.recorders.add(name))
    :season => lead.send(Server.seasons.add(season_called(name)))
    :battery => lead.send(Server.supplies.add(:battery, SupplyDetails { name, nights: 1 }))
    :card => lead.send(Server.supplies.add(:card, SupplyDetails { name, nights: 1 }))
  }
}

// The ids and names of that kind, in the order that they were added.
fn saved(lead: TestClient, kind: Kind) -> List<(Text, Text)> {
  all: List<(Text, Text)> = match kind {
    :person =>
      lead.send(Server.people.list()).filter(it => it.is_invited).map(it => (it.id, it.name))
    :turbine => lead.send(Server.turbines.list()).map(it => (it.id, it.turbine.name))
    :recorder => lead.send(Server.recorders.list()).map(it => (it.id, it.recorder.name))
    :season => lead.send(Server.seasons.list()).map(it => (it.id, it.season.name))
    :battery | :card => lead.send(Server.supplies.list())
      .filter(it => it.kind.name == kind.name)
      .map(it => (it.id, it.details.name))
  }

  all.sorted()
}

fn rename(lead: TestClient, kind: Kind, at: Int, name: Text) {
  (id, was) = saved(lead, kind)[at]
  match kind {
    :person => _ = lead.send(Server.people.rename(id, Edit.of(was, name)))
    :turbine =>
      _ = lead.send(Server.turbines.update(id, Edit.of(Named { name: was }, Named { name })))
    :recorder =>
      _ = lead.send(Server.recorders.update(id, Edit.of(Named { name: was }, Named { name })))
    :season =>
      _ = lead.send(Server.seasons.update(id, Edit.of(season_called(was), season_called(name))))
    :battery | :card => {
      change = Edit.of(SupplyDetails { name: was, nights: 1 }, SupplyDetails { name, nights: 1 })
      _ = lead.send(Server.supplies.update(id, change))
    }
  }
}

// A `u8` picks one to rename. With none, the name is added.
type Namings = List<(Typing, u8?)> where 8 <= it.size <= 12

test "a name is refused just when it looks like another of its kind" (namings: Namings) {
  set_time_limit(2m)
  play(() => {
    lead = signed_in("admin")
    for kind in Kind.all {
      var looks = List<Look>()
      for (typing, pick) in namings {
        at = if pick is some(n) and not looks.is_empty() { n % looks.size } else { looks.size }
        is_taken = looks.find(typing.look) is some(other) and other != at
        {
          if at < looks.size {
            rename(lead, kind, at, typing.text())
          } else {
            add(lead, kind, typing.text(), at)
          }
        } catch e {
          expect is_taken and e.message.starts_with(kind.refusal)
          continue
        }

        expect not is_taken
        if at < looks.size { looks[at] = typing.look } else { looks.push(typing.look) }
      }

      expect saved(lead, kind).size == looks.size
    }
  })
}
