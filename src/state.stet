// The server's tables, and the rules that every change to them has to follow. Rows are held in
// memory, and each change is synced to a log on disk before the reply is sent.
part state_rules

import tzdata
import server/members
import server/saved_state
import server/store
import ./farm { local_time }
import ./indexes {
  FindingIndexes, NameIndexes, RecorderIndexes, SeasonIndexes, SupplyIndexes, TurbineIndexes,
  VisitIndexes, supply_key,
}
import ./logbook
import ./names { key_of }
import ./records { Farm, Finding, Name, Recorder, Report, Season, Supply, Turbine, UserName, Visit }
import ./roles { Role }

// The whole team works on one survey, so everyone who is signed in may see all of these rows.
pub type State {
  // By user id. Show these to others, and not email addresses.
  pub names: store.Table<Text, UserName, store.InMemory, NameIndexes> = store.Table(),
  pub farm: Farm = Farm {},
  pub seasons: store.Table<Text, Season, store.InMemory, SeasonIndexes> = store.Table(),
  pub turbines: store.Table<Text, Turbine, store.InMemory, TurbineIndexes> = store.Table(),
  pub recorders: store.Table<Text, Recorder, store.InMemory, RecorderIndexes> = store.Table(),
  pub supplies: store.Table<Text, Supply, store.InMemory, SupplyIndexes> = store.Table(),
  pub visits: store.Table<Text, Visit, store.InMemory, VisitIndexes> = store.Table(),
  pub findings: store.Table<Text, Finding, store.InMemory, FindingIndexes> = store.Table(),

  // The names of removed turbines, recorders and supplies, by id. A visit's history may have them.
  pub removed: store.Table<Text, Name> = store.Table(),
}

pub State is store.Tables

pub const database = saved_state.Database<State>.new()

// Users sign in with an email address that they've shown is theirs. Their session is in a cookie.
pub const store_options: saved_state.Options = saved_state.Options {
  members: members.Options {
    token_transport: :cookie,
    names: :confirmed_emails,
    top_role: Role.admin.rank(),  // So that an admin who leaves can be removed by another.
  },
}

pub State is saved_state.Stored {
  keeps_members = true
  keeps_jobs = true
  staff_role = Role.lead.rank()

  // This runs after every change, whether a mutation, a job or a start made it. If a rule is
  // broken, nothing is saved. Each `proved require` has `stet prove` show that no mutation breaks
  // its rule.
  fn rules(before: State, after: State, edit tx: saved_state.Tx) {
    // A new table won't compile until it's listed here, as a reminder to give it a rule.
    State {
      names: _,
      farm: _,
      seasons: _,
      turbines: _,
      recorders: _,
      supplies: _,
      visits: _,
      findings: _,
      removed: _,
    } = after

    is_lead = tx.role >= Role.lead.rank()

    // ## People

    may_name_people = names_only_self(before, after, tx.user_id) or is_lead
    kept_who_names_people =
      tx.keeps_rule("only a lead can change a name, or give someone else's", may_name_people)
    proved require kept_who_names_people

    are_people_distinct =
      gives_only_free_names(before, after, tx.user_id, is_admin: tx.role >= Role.admin.rank())
    tx.guard_rule("nobody is given a name that another account has", are_people_distinct)

    // ## The setup

    is_setup_distinct = sets_up_only_free_names(before, after)
    tx.guard_rule("nothing in the setup is given a name that's taken", is_setup_distinct)

    may_set_up = is_lead or is_setup_unchanged(before, after)
    kept_who_sets_up = tx.keeps_rule("only a lead can change the setup", may_set_up)
    proved require kept_who_sets_up

    kept_supply_kinds =
      tx.keeps_rule("a battery or a card keeps its kind", keeps_kinds(before, after))
    proved require kept_supply_kinds

    kept_removed_names =
      tx.keeps_rule("what's removed leaves its name", leaves_names(before, after))
    proved require kept_removed_names

    // ## Visits

    may_log = are_logged_by(before, after, tx.user_id)
    kept_who_logs = tx.keeps_rule("nobody logs a visit in someone else's name", may_log)
    proved require kept_who_logs

    may_correct = corrects_only_own(before, after, tx.user_id)
    kept_who_corrects = tx.keeps_rule("nobody can correct someone else's visit", may_correct)
    proved require kept_who_corrects

    may_strike_visit = may_strike_visits_out(before, after, tx.user_id, is_lead)
    kept_who_strikes_visits =
      tx.keeps_rule("only its surveyor or a lead can strike a visit out", may_strike_visit)
    proved require kept_who_strikes_visits

    kept_history_whole =
      tx.keeps_rule("nothing is erased from the log", erases_nothing(before, after))
    proved require kept_history_whole

    is_history_true = makes_nothing_up(before, after, tx.now)
    kept_history_true = tx.keeps_rule("nothing in a visit's history is made up", is_history_true)
    proved require kept_history_true

    are_times_past = have_times_come(before, after, tx.now)
    kept_times_past =
      tx.keeps_rule("nobody logs a visit for a time that hasn't come", are_times_past)
    proved require kept_times_past

    // ## Findings

    are_findings_signed = are_recorded_by(before, after, tx.user_id, tx.now)
    kept_findings_signed =
      tx.keeps_rule("a finding says truly who recorded it, and when", are_findings_signed)
    proved require kept_findings_signed

    kept_findings_whole =
      tx.keeps_rule("no finding is reworded or erased", keeps_findings(before, after))
    proved require kept_findings_whole

    may_strike_finding = may_strike_findings_out(before, after, tx.user_id, is_lead, tx.now)
    kept_who_strikes_findings =
      tx.keeps_rule("only its author or a lead can strike a finding out", may_strike_finding)
    proved require kept_who_strikes_findings

    are_findings_past = are_of_past_nights_out(before, after, tx.now)
    kept_findings_past =
      tx.keeps_rule("a new finding is about the past, from a night at a turbine", are_findings_past)
    proved require kept_findings_past
  }

  // These also run on all of the rows when a new release starts.
  fn invariants(before: State, after: State, edit checks: saved_state.Checks) {
    kept_one_place = checks.keeps_rule(
      "a recorder is never in two places at once",
      are_in_one_place(before, after),
    )
    proved require kept_one_place

    kept_visits_in_setup = checks.keeps_rule(
      "a visit only names what's in the setup",
      name_only_the_setup(before, after),
    )
    proved require kept_visits_in_setup

    kept_what_visits_name =
      checks.keeps_rule("what a visit names isn't removed", keeps_what_is_named(before, after))
    proved require kept_what_visits_name

    kept_finding_recorders = checks.keeps_rule(
      "a finding's recorder is in the setup",
      keeps_found_recorders(before, after),
    )
    proved require kept_finding_recorders

    kept_time_zone = checks.keeps_rule("the time zone exists", has_known_time_zone(before, after))
    proved require kept_time_zone
  }
}
