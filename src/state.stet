// What the server saves, and the rules that it follows. Rows are held in memory, and each change is
// synced to a log on disk before the reply is sent.
import time { Date, YearMonth }
import server/members
import server/private_rows { Private }
import server/saved_state
import server/store
import ../share/scale { Scale }
import ./debt { Debt }
import ./roles { Role }

// A form shows the message that follows each `where`.
pub type UserName = Text
  where not it.is_blank() and it.char_count() <= 100, "Enter a name of up to 100 characters."

// A debt's owner is the officer who is owed the day.
pub type Debts = store.Table<Text, Private<Debt>, store.InMemory, DebtIndexes>

pub data DebtIndexes {
  officer: store.Index<Text>,
  date: store.Index<(Text, Date)>,  // by officer and each date in the chain
  replacement: store.Index<YearMonth>,
  accepted: store.Index<YearMonth>,  // by each month in which it earned hours
  unsettled: store.Index<Date>,      // by original day
  to_plan: store.Index<Text>,        // by officer
}

pub DebtIndexes is store.Indexes<Text, Private<Debt>> {
  fn add_keys(edit self, _id: Text, stored: Private<Debt>) {
    debt = stored.read_for_index(@date)
    @officer.add(stored.owner)

    // The store refuses any change that would give an officer's date to two debts.
    for day in debt.dates() { @date.add_unique((stored.owner, day)) }

    for it in debt.cancellations { @accepted.add(it.accepted_on.year_month()) }
    if debt.replacement() is some(day) { @replacement.add(day.year_month()) }
    if debt.stage is not :taken(_) | :withdrawn(_) { @unsettled.add(debt.original_day()) }
    if debt.stage is :reported(_) | :unassigned { @to_plan.add(stored.owner) }
  }
}

pub type State {
  pub names: store.Table<Text, UserName> = store.Table(),  // by user id
  pub debts: Debts = store.Table(),                        // by id
  pub scales: List<Scale> = [],                            // in order of date
}

pub State is store.Tables

pub const database = saved_state.Database<State>.new()

// Users sign in with an email address that they've shown is theirs. Their session is in a cookie.
pub const store_options: saved_state.Options = saved_state.Options {
  members: members.Options {
    token_transport: :cookie,
    names: :confirmed_emails,
    // This lets one admin remove another who has left.
    top_role: Role.admin.rank(),
  },
}

pub State is saved_state.Stored {
  keeps_members = true
  keeps_jobs = true
  staff_role = Role.planner.rank()  // The lowest rank for an export that takes `Staff`.

  // This runs after every change, whichever mutation, job or sign-up made it. If a rule is broken,
  // nothing is saved. state.tests breaks each of them on purpose.
  fn rules(before: State, after: State, edit tx: saved_state.Tx) {
    State { names, debts, scales } = after

    only_own_name = names.all_changes(before.names, (member_id, _, _) => member_id == tx.user_id)
    tx.guard_rule(
      "only a planner can set someone else's name",
      only_own_name or tx.role >= Role.planner.rank(),
    )

    by_admin = scales == before.scales or tx.role >= Role.admin.rank()
    tx.guard_rule("only an admin sets the compensation", by_admin)

    in_own_name = debts.all_new_values(before.debts, row => row.owner, id => id == tx.user_id)
    tx.guard_rule("nobody makes a claim in someone else's name", in_own_name)

    is_kept =
      debts.all_changes(before.debts, (_, was, now) => was is none or was?.owner == now?.owner)
    tx.guard_rule("a claim is never deleted, or moved to another officer", is_kept)
  }
}
