// What the server saves, and the rules that it follows. Rows are held in memory, and each change is
// synced to a log on disk before the reply is sent.
import time { Date, YearMonth }
import server/members
import server/private_rows { Private, read_as }
import server/saved_state { Tx }
import server/store
import ../share/scale { Scale }
import ./debt { Debt }
import ./debt_rules {
  accounts_for_lost_day, adds_to_history, corrects_announcement_truly, dates_link_truly,
  keeps_chain, keeps_pay_lines, leaves_canceled_dates, leaves_reports_to_officer, moves_in_order,
  pays_by_notice, pays_the_difference, records_before_and_after, reverses_truly, stays_owed,
  tells_payroll,
}
import ./roles { Role }

// A form shows the message that follows each `where`.
pub type UserName = Text
  where not it.is_blank() and it.char_count() <= 100, "Enter a name of up to 100 characters."

// A debt's owner is the officer who is owed the day.
pub type Debts = store.Table<Text, Private<Debt>, store.InMemory, DebtIndexes>

pub data DebtIndexes {
  officer: store.Index<Text>,
  date: store.Index<(Text, Date)>,  // by officer and each date in the chain
  replacement: store.Index<YearMonth>,
  paid: store.Index<YearMonth>,  // by each month in which it has a payroll line
  unsettled: store.Index<Date>,  // by original day
  to_plan: store.Index<Text>,    // by officer
}

pub DebtIndexes is store.Indexes<Text, Private<Debt>> {
  fn add_keys(edit self, _id: Text, stored: Private<Debt>) {
    claim every key: (Text, Date) {
      @date.has(key)
        == ((old @date).has(key)
          or (key.0 == stored.owner and stored.read_for_index(old @date).has_date(key.1)))
    }

    claim every officer_id: Text {
      @officer.has(officer_id) == ((old @officer).has(officer_id) or officer_id == stored.owner)
    }

    claim every month: YearMonth {
      @paid.has(month)
        == ((old @paid).has(month) or stored.read_for_index(old @date).has_line_in(month))
    }

    debt = stored.read_for_index(@date)
    @officer.add(stored.owner)

    // The store refuses any change that would give an officer's date to two debts.
    spec dates = debt.dates()
    spec var dates_done = 0
    for day in debt.dates() {
      invariant every key: (Text, Date) {
        @date.has(key)
          == ((old @date).has(key) or (key.0 == stored.owner and dates[..dates_done].has(key.1)))
      }

      @date.add_unique((stored.owner, day))
      spec dates_done += 1
    }

    spec var lines_done = 0
    for it in debt.pay_lines {
      invariant every month: YearMonth {
        @paid.has(month)
          == ((old @paid).has(month)
            or any i in 0..lines_done { debt.pay_lines[i].made_on.year_month() == month })
      }

      @paid.add(it.made_on.year_month())
      spec lines_done += 1
    }

    if debt.replacement() is some(day) { @replacement.add(day.year_month()) }
    if debt.stage is not :taken(_) and not debt.stage.is_void() {
      @unsettled.add(debt.original_day())
    }

    if debt.stage is :reported(_) | :unassigned { @to_plan.add(stored.owner) }
  }
}

// The owner of each open invitation, by its person's id. That's whoever last sent it, changed its
// role or enabled its person. One that's untouched since an earlier release has no row.
pub type Invitations = store.Table<Text, Text, store.InMemory, InvitationIndexes>

pub data InvitationIndexes { owner: store.Index<Text> }

pub InvitationIndexes is store.Indexes<Text, Text> {
  fn add_keys(edit self, _id: Text, owner_id: Text) { @owner.add(owner_id) }
}

pub type State {
  pub names: store.Table<Text, UserName> = store.Table(),  // by user id
  pub debts: Debts = store.Table(),                        // by id
  pub scales: List<Scale> = [],                            // in order of date
  pub invitations: Invitations = store.Table(),
}

pub State is store.Tables

pub const database = saved_state.Database<State>.new()

// Users sign in with an email address that they've shown is theirs. Their session is in a cookie.
pub const store_options: saved_state.Options = saved_state.Options {
  members: members.Options {
    token_transport: :cookie,
    names: :confirmed_emails,
    // This lets one admin remove another who has left.
    top_role: Role.admin.rank(),
  },
}

pub State is saved_state.Stored {
  keeps_members = true
  keeps_jobs = true
  staff_role = Role.planner.rank()  // The lowest rank for an export that takes `Staff`.

  // This runs after every change, whichever mutation, job or sign-up made it. If a rule is broken,
  // nothing is saved, and the log names the first. Each rule has its own `proved require`, so that
  // a failed proof points to it. state.tests breaks each of them on purpose.
  fn rules(before: State, after: State, edit tx: Tx) {
    State { names, debts, scales, invitations } = after
    edits = DebtEdits { before: before.debts, after: debts }

    // ## Accounts
    tx.guard_rule(
      "only a planner can set someone else's name",
      may_name_others(before.names, names, tx),
    )
    tx.guard_rule(
      "only an admin changes the name of someone who has joined",
      may_rename(before.names, names, tx),
    )
    tx.guard_rule(
      "nobody joins on an invitation that its owner could no longer send",
      are_vouched_for(before.invitations, invitations, tx),
    )

    // ## Scales
    var kept = tx.keeps_rule(
      "only an admin sets the compensation",
      scales == before.scales or tx.role >= Role.admin.rank(),
    )
    proved require kept
    kept = tx.keeps_rule(
      "the scales stay in order of date",
      not scale.are_in_order(before.scales) or scale.are_in_order(scales),
    )
    proved require kept

    // ## Days
    kept =
      tx.keeps_rule("a claim is never deleted, or moved to another officer", edits.keep_owners())
    proved require kept
    kept = tx.keeps_rule(
      "a claim starts as a report, in its officer's own name",
      edits.start_as_reports(tx.user_id),
    )
    proved require kept
    kept = tx.keeps_rule("a day stays owed until it's taken or reversed", edits.all(stays_owed))
    proved require kept
    kept =
      tx.keeps_rule("a replacement is only given to a day that has none", edits.all(moves_in_order))
    proved require kept
    kept = tx.keeps_rule(
      "a claim never gets a date that the officer has for another",
      edits.share_no_date(),
    )
    proved require kept
    kept = tx.keeps_rule(
      "a canceled date never comes back as a replacement",
      edits.all(leaves_canceled_dates),
    )
    proved require kept
    kept = tx.keeps_rule(
      "nothing is taken or announced early, or assigned late",
      edits.keep_to_calendar(),
    )
    proved require kept

    // ## Hours
    kept =
      tx.keeps_rule("a cancellation earns once, and keeps what it earned", edits.all(keeps_chain))
    proved require kept
    kept = tx.keeps_rule(
      "each cancellation earns by its own notice",
      edits.all((was, now) => pays_by_notice(was, now, before.scales)),
    )
    proved require kept
    kept = tx.keeps_rule(
      "a cancellation is saved as announced, on the day it's accepted",
      edits.all(dates_link_truly),
    )
    proved require kept
    kept = tx.keeps_rule(
      "a correction changes one announcement, which earns by its new notice",
      edits.all((was, now) => corrects_announcement_truly(was, now, before.scales)),
    )
    proved require kept
    kept = tx.keeps_rule("a reversal undoes just the last cancellation", edits.all(reverses_truly))
    proved require kept

    // ## Who may do what to a claim
    kept = tx.keeps_rule(
      "nobody decides their own claim, and only a planner touches another's",
      edits.are_by_right_person(tx),
    )
    proved require kept
    kept = tx.keeps_rule(
      "only an admin changes earned hours, and never their own",
      edits.leave_hours_to_admins(tx),
    )
    proved require kept
    kept = tx.keeps_rule(
      "a lost day earns hours, unless its officer hands it back, it's taken back in time or it's released once past",
      edits.all_by(tx.user_id, accounts_for_lost_day),
    )
    proved require kept
    kept = tx.keeps_rule(
      "only its officer makes, alters or withdraws a report",
      edits.all_by(tx.user_id, leaves_reports_to_officer),
    )
    proved require kept

    // ## History
    kept = tx.keeps_rule(
      "each step is added to the history, under its author",
      edits.all((was, now) => adds_to_history(was, now, tx.user_id)),
    )
    proved require kept
    kept = tx.keeps_rule("the history says what was done", edits.match_history(tx.user_id))
    proved require kept
    kept = tx.keeps_rule(
      "a mistake that's put right is recorded, before and after",
      edits.all(records_before_and_after),
    )
    proved require kept

    // ## Payroll
    kept = tx.keeps_rule("a payroll line never changes or goes", edits.all(keeps_pay_lines))
    proved require kept
    kept =
      tx.keeps_rule("a claim's payroll lines add up to its hours", edits.all(pays_the_difference))
    proved require kept
    kept = tx.keeps_rule("payroll gets one line for what was done", edits.all(tells_payroll))
    proved require kept
  }

  // The rules only see changes. This also stops a release from starting on scales that are out of
  // order, which would pay by the wrong one.
  fn invariants(_before: State, after: State, edit checks: saved_state.Checks) {
    checks.guard_rule("the saved scales are in order of date", scale.are_in_order(after.scales))
  }
}

// ## What the rules ask of accounts

type Names = store.Table<Text, UserName>

fn may_name_others(before: Names, after: Names, tx: Tx) -> Bool {
  after.all_changes(before, (member_id, _, _) => member_id == tx.user_id)
    or tx.role >= Role.planner.rank()
}

// A planner can still invite someone again under another name, or withdraw the invitation.
fn may_rename(before: Names, after: Names, tx: Tx) -> Bool {
  after.all_changes(before, (member_id, was, now) => {
    is_invitation = tx.members.get(member_id)?.invited else (now is none)
    was is none
      or tx.role >= Role.admin.rank()
      or (tx.role >= Role.planner.rank() and is_invitation)
  })
}

// Joining removes the invitation's row.
fn are_vouched_for(before: Invitations, after: Invitations, tx: Tx) -> Bool {
  after.all_changes(before, (member_id, was, _) => {
    (some(owner_id), some(member)) = (was, tx.members.get(member_id)) else return true
    least = if member.role == Role.officer.rank() { Role.planner } else { :admin }
    member.invited
      or (tx.members.get(owner_id) is some(owner)
        and not owner.disabled
        and owner.role >= least.rank())
  })
}

// ## What the rules ask of debts

// What one change did to the debts. Its methods look inside any officer's, so main.stet lets only
// `State.rules` reach them.
data DebtEdits { before: read Debts, after: read Debts }

// Tests each debt that was edited, as it was and as it is now. This leaves out new ones.
fn DebtEdits.all(self, rule: fn(Debt, Debt) -> Bool) -> Bool {
  @all_with_owner((_, was, now) => rule(was, now))
}

// The same, for a rule that also asks whether the debt is this user's own.
fn DebtEdits.all_by(self, user_id: Str, rule: fn(Debt, Debt, Bool) -> Bool) -> Bool {
  @all_with_owner((owner, was, now) => rule(was, now, owner == user_id))
}

fn DebtEdits.all_with_owner(self, rule: fn(Str, Debt, Debt) -> Bool) -> Bool {
  @after.all_changes(@before, (_, old_row, new_row) => {
    (some(was), some(now)) = (old_row, new_row) else return true
    reader = read_as(was.owner)
    was.read(reader) is some(old_debt)
      and now.read(reader) is some(new_debt)
      and rule(was.owner, old_debt, new_debt)
  })
}

fn DebtEdits.keep_owners(self) -> Bool {
  @after.all_changes(@before, (_, was, now) => was is none or was?.owner == now?.owner)
}

fn DebtEdits.start_as_reports(self, user_id: Str) -> Bool {
  @after.all_changes(@before, (_, was, now) => {
    (none, some(row)) = (was, now) else return true
    row.read(read_as(user_id)) is some(own) and debt_rules.is_only_a_report(own)
  })
}

fn DebtEdits.share_no_date(self) -> Bool {
  @after.all_changes(@before, (_, was, now) => {
    row = now else return true
    day = row.read(read_as(row.owner))?.stage.day() else return true
    earlier = was?.read(read_as(row.owner))

    // A reversal goes back to a date that the chain already has.
    earlier?.stage.day() == day
      or earlier?.link_on(day) is not none
      or @after.count_by(it => it.date, (row.owner, day)) <= 1
  })
}

fn DebtEdits.keep_to_calendar(self) -> Bool {
  @after.all_changes(@before, (_, was, now) => {
    row = now else return true
    reader = read_as(row.owner)
    row.read(reader) is some(debt) and debt_rules.keeps_to_calendar(was?.read(reader)?.stage, debt)
  })
}

fn DebtEdits.are_by_right_person(self, tx: Tx) -> Bool {
  @all_by(tx.user_id, (was, now, by_officer) => {
    if by_officer { not debt_rules.is_decision(was, now) } else { tx.role >= Role.planner.rank() }
  })
}

fn DebtEdits.leave_hours_to_admins(self, tx: Tx) -> Bool {
  @all_by(tx.user_id, (was, now, by_officer) => {
    not debt_rules.needs_admin(was, now) or (tx.role >= Role.admin.rank() and not by_officer)
  })
}

fn DebtEdits.match_history(self, user_id: Str) -> Bool {
  @after.all_changes(@before, (_, was, now) => {
    row = now else return true
    reader = read_as(row.owner)
    debt = row.read(reader) else return false
    earlier = was?.read(reader) else return debt_rules.begins_history(debt, user_id)
    debt_rules.does_what_history_says(earlier, debt)
  })
}
