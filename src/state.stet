// The server's tables, and the rules that every change to them has to follow. Rows are held in
// memory, and each change is synced to a log on disk before the reply is sent.
import server/members
import server/saved_state
import server/store
import ./farm { local_time }
import ./indexes { RecorderIndexes, SeasonIndexes, SupplyIndexes, TurbineIndexes, VisitIndexes }
import ./logbook
import ./records { Farm, Recorder, Season, Supply, Turbine, UserName, Visit }
import ./roles { Role }

// The whole team works on one survey, so everyone who is signed in may see all of these rows.
pub type State {
  // By user id. Show these to others, and not email addresses.
  pub names: store.Table<Text, UserName> = store.Table(),
  pub farm: Farm = Farm {},
  pub seasons: store.Table<Text, Season, store.InMemory, SeasonIndexes> = store.Table(),
  pub turbines: store.Table<Text, Turbine, store.InMemory, TurbineIndexes> = store.Table(),
  pub recorders: store.Table<Text, Recorder, store.InMemory, RecorderIndexes> = store.Table(),
  pub supplies: store.Table<Text, Supply, store.InMemory, SupplyIndexes> = store.Table(),
  pub visits: store.Table<Text, Visit, store.InMemory, VisitIndexes> = store.Table(),
}

pub State is store.Tables

pub const database = saved_state.Database<State>.new()

// Users sign in with an email address that they've shown is theirs. Their session is in a cookie.
pub const store_options: saved_state.Options = saved_state.Options {
  members: members.Options {
    token_transport: :cookie,
    names: :confirmed_emails,
    top_role: Role.admin.rank(),  // So that an admin who leaves can be removed by another.
  },
}

pub State is saved_state.Stored {
  keeps_members = true
  keeps_jobs = true
  staff_role = Role.lead.rank()

  // This runs after every change, whichever mutation, job or sign-up made it. If a rule is broken,
  // nothing is saved. Each `proved require` has `stet prove` show that no mutation breaks its rule.
  fn rules(before: State, after: State, edit tx: saved_state.Tx) {
    // A new table won't compile until it's listed here.
    State { names, farm, seasons, turbines, recorders, supplies, visits } = after
    is_lead = tx.role >= Role.lead.rank()

    only_own_name = names.all_changes(before.names, (member_id, _, _) => member_id == tx.user_id)
    tx.guard_rule("only a lead can set someone else's name", only_own_name or is_lead)

    is_setup_unchanged = farm == before.farm
      and seasons.all_changes(before.seasons, (_, _, _) => false)
      and turbines.all_changes(before.turbines, (_, _, _) => false)
      and recorders.all_changes(before.recorders, (_, _, _) => false)
      and supplies.all_changes(before.supplies, (_, _, _) => false)
    kept_setup = tx.keeps_rule("only a lead can change the setup", is_lead or is_setup_unchanged)
    proved require kept_setup

    is_own =
      visits.all_new_values(before.visits, visit => visit.surveyor_id, id => id == tx.user_id)
    kept_names = tx.keeps_rule("nobody logs a visit in someone else's name", is_own)
    proved require kept_names

    only_own_corrections = visits.all_changes(before.visits, (_, old_visit, new_visit) => {
      earlier = old_visit else return true
      earlier.surveyor_id == tx.user_id
        or (new_visit?.report == earlier.report and new_visit?.surveyor_id == earlier.surveyor_id)
    })

    kept_corrections =
      tx.keeps_rule("nobody can correct someone else's visit", only_own_corrections)
    proved require kept_corrections

    only_own_strikes = visits.all_new_values(
      before.visits,
      visit => (visit.strike, visit.surveyor_id),
      ((strike, surveyor_id)) => {
        strike is none or (strike?.by_id == tx.user_id and (is_lead or surveyor_id == tx.user_id))
      },
    )
    kept_strikes =
      tx.keeps_rule("only its surveyor or a lead can strike a visit out", only_own_strikes)
    proved require kept_strikes

    is_all_kept = visits.all_changes(before.visits, (_, old_visit, new_visit) => {
      old_visit is not some(earlier) or (new_visit is some(later) and keeps_history(earlier, later))
    })

    kept_history = tx.keeps_rule("nothing is erased from the log", is_all_kept)
    proved require kept_history

    has_come = visits.all_new_values(
      before.visits,
      visit => visit.report.day,
      day => day <= local_time(farm, tx.now).date,
    )
    kept_days = tx.keeps_rule("nobody logs a visit for a day that hasn't come", has_come)
    proved require kept_days
  }

  // These also run on all of the rows when a new release starts.
  fn invariants(before: State, after: State, edit checks: saved_state.Checks) {
    State { turbines, recorders, supplies, visits, .. } = after

    // A visit that's moved to another recorder could leave a clash in either log.
    is_in_one_place = visits.all_changes(before.visits, (_, old_visit, new_visit) => {
      has_no_clash(after, old_visit) and has_no_clash(after, new_visit)
    })

    kept_one_place = checks.keeps_rule("a recorder is never in two places at once", is_in_one_place)
    proved require kept_one_place

    names_the_setup = visits.all_new_values(
      before.visits,
      visit => visit.report,
      report => {
        recorders.has(report.recorder_id)
          and (report.turbine_id is not some(turbine_id) or turbines.has(turbine_id))
          and (report.battery_id is not some(battery_id)
            or supplies.get(battery_id)?.kind == :battery)
          and (report.card_id is not some(card_id) or supplies.get(card_id)?.kind == :card)
      },
    )
    kept_references = checks.keeps_rule("a visit only names what's in the setup", names_the_setup)
    proved require kept_references

    keeps_what_is_named = turbines.all_changes(
      before.turbines,
      (id, _, _) => turbines.has(id) or visits.count_by(it => it.turbine, id) == 0,
    )
      and recorders.all_changes(
        before.recorders,
        (id, _, _) => recorders.has(id) or visits.count_by(it => it.recorder, id) == 0,
      )
      and supplies.all_changes(
        before.supplies,
        (id, _, _) => supplies.has(id) or visits.count_by(it => it.supply, id) == 0,
      )
    kept_named = checks.keeps_rule("what a visit names isn't removed", keeps_what_is_named)
    proved require kept_named
  }
}

fn keeps_history(earlier: Visit, later: Visit) -> Bool {
  count = earlier.corrections.size
  earlier.strike is none
    and later.logged_at == earlier.logged_at
    and later.corrections.size >= count
    and later.corrections[..count] == earlier.corrections
    and (later.report == earlier.report or later.corrections.get(count)?.earlier == earlier.report)
}

fn has_no_clash(db: State, visit: Visit?) -> Bool {
  recorder_id = visit?.report.recorder_id else return true
  logbook.clash(db, recorder_id) is none
}
