// The test behind each of the rules in state.stet, in the same order. Each looks only at the rows
// that have changed.
part of state

// ## People

// Visits are signed with these names, so a surveyor can't change theirs. An account with no name
// may give itself one, as an admin's does when it's added at start-up.
fn names_only_self(before: State, after: State, user_id: Str) -> Bool {
  after.names.all_changes(before.names, (id, old_name, _) => id == user_id and old_name is none)
}

// An admin only gives themselves a first name as they're added at start-up, which must always work.
fn gives_only_free_names(before: State, after: State, user_id: Str, is_admin: Bool) -> Bool {
  after.names.all_changes(before.names, (id, old_name, new_name) => {
    name = new_name else return true
    is_new_admin = is_admin and id == user_id and old_name is none
    is_new_admin or after.names.count_by(it => it.name, key_of(name)) <= 1
  })
}

// ## The setup

// This only tests a new name, since an older survey may have two that look the same.
fn sets_up_only_free_names(before: State, after: State) -> Bool {
  State { seasons, turbines, recorders, supplies, .. } = after
  seasons.all_new_values(
    before.seasons,
    row => row.name,
    name => seasons.count_by(it => it.name, key_of(name)) <= 1,
  )
    and turbines.all_new_values(
      before.turbines,
      row => row.name,
      name => turbines.count_by(it => it.name, key_of(name)) <= 1,
    )
    and recorders.all_new_values(
      before.recorders,
      row => row.name,
      name => recorders.count_by(it => it.name, key_of(name)) <= 1,
    )
    and supplies.all_new_values(
      before.supplies,
      row => (row.kind, row.name),
      ((kind, name)) => supplies.count_by(it => it.kind_and_name, supply_key(kind, name)) <= 1,
    )
}

fn is_setup_unchanged(before: State, after: State) -> Bool {
  after.farm == before.farm
    and after.seasons.all_changes(before.seasons, (_, _, _) => false)
    and after.turbines.all_changes(before.turbines, (_, _, _) => false)
    and after.recorders.all_changes(before.recorders, (_, _, _) => false)
    and after.supplies.all_changes(before.supplies, (_, _, _) => false)
    and after.removed.all_changes(before.removed, (_, _, _) => false)
}

// Otherwise a visit that fitted a card could be left naming a battery.
fn keeps_kinds(before: State, after: State) -> Bool {
  after.supplies.all_changes(before.supplies, (_, old_supply, new_supply) => {
    old_supply is none or new_supply is none or new_supply?.kind == old_supply?.kind
  })
}

// A history has only ids, so without their names it would no longer say what the visit had said.
// This is inline so that the proof can follow it through a loop that adds several turbines.
inline fn leaves_names(before: State, after: State) -> Bool {
  State { turbines, recorders, supplies, removed, .. } = after
  names_turbines = turbines.all_changes(before.turbines, (id, old_row, new_row) => {
    new_row is not none or removed.get(id) == old_row?.name
  })

  names_recorders = recorders.all_changes(before.recorders, (id, old_row, new_row) => {
    new_row is not none or removed.get(id) == old_row?.name
  })

  names_supplies = supplies.all_changes(before.supplies, (id, old_row, new_row) => {
    new_row is not none or removed.get(id) == old_row?.name
  })

  keeps_names = removed.all_old_rows(before.removed, _ => false)
  names_turbines and names_recorders and names_supplies and keeps_names
}

// ## Visits

fn are_logged_by(before: State, after: State, user_id: Str) -> Bool {
  after.visits.all_new_values(before.visits, visit => visit.surveyor_id, id => id == user_id)
}

// All that anyone else may change is whether it's struck out.
fn corrects_only_own(before: State, after: State, user_id: Str) -> Bool {
  after.visits.all_changes(before.visits, (_, old_visit, new_visit) => {
    earlier = old_visit else return true
    earlier.surveyor_id == user_id or new_visit == Visit { ..earlier, strike: new_visit?.strike }
  })
}

fn may_strike_visits_out(before: State, after: State, user_id: Str, is_lead: Bool) -> Bool {
  after.visits.all_new_values(
    before.visits,
    visit => (visit.strike, visit.surveyor_id),
    ((strike, surveyor_id)) => {
      strike is none or (strike?.by_id == user_id and (is_lead or surveyor_id == user_id))
    },
  )
}

fn erases_nothing(before: State, after: State) -> Bool {
  after.visits.all_changes(before.visits, (_, old_visit, new_visit) => {
    old_visit is not some(earlier) or (new_visit is some(later) and keeps_history(earlier, later))
  })
}

fn keeps_history(earlier: Visit, later: Visit) -> Bool {
  count = earlier.corrections.size
  earlier.strike is none
    and later.logged_at == earlier.logged_at
    and later.corrections.size >= count
    and later.corrections[..count] == earlier.corrections
    and (later.report == earlier.report or later.corrections.get(count)?.earlier == earlier.report)
}

fn makes_nothing_up(before: State, after: State, now: Moment) -> Bool {
  after.visits.all_changes(before.visits, (_, old_visit, new_visit) => {
    later = new_visit else return true
    earlier = old_visit
      else return later.logged_at == now and later.corrections.is_empty() and later.strike is none
    adds_only_what_happened(earlier, later, now)
  })
}

// A history gains one correction if the report has changed, and none if it hasn't.
fn adds_only_what_happened(earlier: Visit, later: Visit, now: Moment) -> Bool {
  count = earlier.corrections.size
  has_true_corrections = if later.report == earlier.report {
    later.corrections.size == count
  } else {
    later.corrections.size == count + 1 and later.corrections[count].at == now
  }

  has_true_corrections and (later.strike == earlier.strike or later.strike?.at == now)
}

// A change of time zone can leave a saved visit ahead of the clock, so this only tests a new time.
fn have_times_come(before: State, after: State, now: Moment) -> Bool {
  after.visits.all_new_values(
    before.visits,
    visit => (visit.report.day, visit.report.time),
    ((day, time)) => {
      local = local_time(after.farm, now)
      day < local.date or (day == local.date and time <= local.time)
    },
  )
}

// ## Findings

fn are_recorded_by(before: State, after: State, user_id: Str, now: Moment) -> Bool {
  after.findings.all_changes(before.findings, (_, old_finding, new_finding) => {
    (none, some(added)) = (old_finding, new_finding) else return true
    added.author_id == user_id and added.recorded_at == now and added.strike is none
  })
}

// All that can happen to a finding is to be struck out, once.
fn keeps_findings(before: State, after: State) -> Bool {
  after.findings.all_changes(before.findings, (_, old_finding, new_finding) => {
    earlier = old_finding else return true
    earlier.strike is none and new_finding == Finding { ..earlier, strike: new_finding?.strike }
  })
}

fn may_strike_findings_out(
  before: State,
  after: State,
  user_id: Str,
  is_lead: Bool,
  now: Moment,
) -> Bool {
  after.findings.all_changes(before.findings, (_, _, new_finding) => {
    strike = new_finding?.strike else return true
    strike.by_id == user_id and strike.at == now and (is_lead or new_finding?.author_id == user_id)
  })
}

// This only tests a new finding, so that none blocks a change to a visit or to the time zone.
fn are_of_past_nights_out(before: State, after: State, now: Moment) -> Bool {
  after.findings.all_changes(before.findings, (_, old_finding, new_finding) => {
    (none, some(added)) = (old_finding, new_finding) else return true
    today = local_time(after.farm, now).date
    added.loss.first_night < today
      and (added.loss.last_night is not some(last) or last < today)
      and logbook.was_at_a_turbine(after, added.recorder_id, added.loss.first_night)
  })
}

// ## Invariants

// A visit that's moved to another recorder could leave a clash in either one's log. Each log is
// read just once, since a move changes every visit of a stay.
fn are_in_one_place(before: State, after: State) -> Bool {
  var cleared = Set<Text>()
  after.visits.all_changes(before.visits, (_, old_visit, new_visit) => {
    has_no_clash(after, old_visit, edit cleared) and has_no_clash(after, new_visit, edit cleared)
  })
}

// `cleared` has the recorders that are already known to have none.
fn has_no_clash(db: State, visit: Visit?, edit cleared: Set<Text>) -> Bool {
  recorder_id = visit?.report.recorder_id else return true
  if cleared.has(recorder_id) { return true }
  if logbook.clash(db, recorder_id) is not none { return false }
  cleared.add(recorder_id)
  true
}

fn name_only_the_setup(before: State, after: State) -> Bool {
  after.visits.all_new_values(
    before.visits,
    visit => visit.report,
    report => is_in_setup(after, report),
  )
}

fn is_in_setup(db: State, report: Report) -> Bool {
  db.recorders.has(report.recorder_id)
    and (report.turbine_id is not some(turbine) or db.turbines.has(turbine))
    and (report.battery_id is not some(battery) or db.supplies.get(battery)?.kind == :battery)
    and (report.card_id is not some(card) or db.supplies.get(card)?.kind == :card)
}

// This is inline for the same reason as `leaves_names`.
inline fn keeps_what_is_named(before: State, after: State) -> Bool {
  State { turbines, recorders, supplies, visits, .. } = after
  keeps_turbines = turbines.all_changes(before.turbines, (id, _, _) => {
    turbines.has(id) or visits.count_by(it => it.turbine, id) == 0
  })

  keeps_recorders = recorders.all_changes(before.recorders, (id, _, _) => {
    recorders.has(id) or visits.count_by(it => it.recorder, id) == 0
  })

  keeps_supplies = supplies.all_changes(before.supplies, (id, _, _) => {
    supplies.has(id) or visits.count_by(it => it.supply, id) == 0
  })

  keeps_turbines and keeps_recorders and keeps_supplies
}

// This is inline for the same reason as `leaves_names`.
inline fn keeps_found_recorders(before: State, after: State) -> Bool {
  State { recorders, findings, .. } = after
  are_known = findings.all_new_values(
    before.findings,
    finding => finding.recorder_id,
    id => recorders.has(id),
  )
  are_kept = recorders.all_changes(before.recorders, (id, _, _) => {
    recorders.has(id) or findings.count_by(it => it.recorder, id) == 0
  })

  are_known and are_kept
}

// A start compares the saved zone with UTC, so any other is looked up then too.
fn has_known_time_zone(before: State, after: State) -> Bool {
  after.farm.time_zone == before.farm.time_zone or tzdata.load(after.farm.time_zone) is not none
}
