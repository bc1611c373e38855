// Who may do what. Everyone who is signed in may read the whole survey, and the exports that set it
// up take `Staff`, which only a lead can be. A mutation gets the row that it changes from here.
import calls
import server/backend { User }
import ./account
import ./logbook
import ./records { Finding, Recorder, Season, Supply, Turbine, Visit }
import ./roles { Role }
import ./state { State }

pub fn is_lead(user: User) -> Bool { user.role >= Role.lead.rank() }

// ## Visits

pub type VisitAction = read | correct | strike_out

// Returns why `user` may not do `action` to this visit, or none if they may. A visit's screen asks
// this too, so it offers only what the server would allow.
pub fn visit_refusal(user: User, saved: Visit, action: VisitAction) -> Str? {
  claim if action is :correct {
    (result is none) == (saved.surveyor_id == user.id and saved.strike is none)
  }

  visit_rules(
    action,
    is_struck_out: saved.strike is not none,
    is_own: saved.surveyor_id == user.id,
    by_lead: is_lead(user),
  )
}

// The first row that matches wins.
table visit_rules(action: VisitAction, is_struck_out: Bool, is_own: Bool, by_lead: Bool) -> Str? {
  :read       | _    | _    | _     => none
  _           | true | _    | _     => "That visit has been struck out."
  _           | _    | true | _     => none
  :correct    | _    | _    | _     => "Only the surveyor who logged a visit can correct it."
  :strike_out | _    | _    | true  => none
  :strike_out | _    | _    | false => "Only a lead can strike out someone else's visit."
}

pub fn visit(db: State, user: User, id: Str, action: VisitAction) -> Visit {
  saved = db.visits.get(id) else fail calls.not_found("There's no such visit.")
  if visit_refusal(user, saved, action) is some(reason) { fail calls.forbidden(reason) }
  saved
}

// ## Stays

// A move corrects every visit of the stay. Returns why `user` may not, or none if they may.
pub fn move_refusal(db: State, user: User, stay: [(Text, Visit)]) -> Text? {
  (_, visit) = try stay.first_where(((_, it)) => visit_refusal(user, it, :correct) is not none)
  name = account.name_of(db, visit.surveyor_id)
  "This stay can't be moved, because {name} logged a visit in it. Only the surveyor who logged a visit can correct it."
}

// The stay that one of the user's own visits belongs to. Its other visits may be anyone's.
pub fn stay(db: State, user: User, visit_id: Str) -> List<(Text, Visit)> {
  claim if succeeds {
    not result.is_empty() and logbook.is_stay_with(db, visit_id, result)
  }

  _ = visit(db, user, visit_id, :correct)
  visits = logbook.stay_with(db, visit_id)
  if visits.is_empty() {
    fail calls.invalid("A visit at base doesn't belong to a stay.")
  }

  visits
}

// ## Findings

// Returns why `user` may not strike this finding out, or none if they may.
pub fn finding_refusal(user: User, saved: Finding) -> Str? {
  if saved.strike is not none { return "That finding has been struck out." }
  if saved.author_id == user.id or is_lead(user) { return none }
  "Only a lead can strike out someone else's finding."
}

pub fn finding_to_strike_out(db: State, user: User, id: Str) -> Finding {
  saved = db.findings.get(id) else fail calls.not_found("There's no such finding.")
  if finding_refusal(user, saved) is some(reason) { fail calls.forbidden(reason) }
  saved
}

// ## The setup

pub fn season(db: State, id: Str) -> Season {
  db.seasons.get(id) else fail calls.not_found("That season has been removed.")
}

pub fn turbine(db: State, id: Str) -> Turbine {
  db.turbines.get(id) else fail calls.not_found("That turbine has been removed.")
}

pub fn recorder(db: State, id: Str) -> Recorder {
  db.recorders.get(id) else fail calls.not_found("That recorder has been removed.")
}

pub fn supply(db: State, id: Str) -> Supply {
  db.supplies.get(id) else fail calls.not_found("That type of battery or card has been removed.")
}

// The log is the survey's evidence, so whatever it names has to stay.
pub fn check_unused(name: Str, visit_count: Int) {
  if visit_count > 0 {
    fail calls.invalid("{name} is in the visit log, so it can't be removed.")
  }
}
