// What the server saves, and the rules that it follows. Rows are held in memory, and each change is
// synced to a log on disk before the reply is sent.
import time { Date, YearMonth }
import server/members
import server/private_rows { Private, read_as, Reader }
import server/saved_state
import server/store
import ../share/scale { Scale }
import ./debt { Debt }
import ./debt_rules
import ./roles { Role }

// A form shows the message that follows each `where`.
pub type UserName = Text
  where not it.is_blank() and it.char_count() <= 100, "Enter a name of up to 100 characters."

// A debt's owner is the officer who is owed the day.
pub type Debts = store.Table<Text, Private<Debt>, store.InMemory, DebtIndexes>

pub data DebtIndexes {
  officer: store.Index<Text>,
  date: store.Index<(Text, Date)>,  // by officer and each date in the chain
  replacement: store.Index<YearMonth>,
  paid: store.Index<YearMonth>,  // by each month in which it has a payroll line
  unsettled: store.Index<Date>,  // by original day
  to_plan: store.Index<Text>,    // by officer
}

pub DebtIndexes is store.Indexes<Text, Private<Debt>> {
  fn add_keys(edit self, _id: Text, stored: Private<Debt>) {
    claim every key: (Text, Date) {
      @date.has(key)
        == ((old @date).has(key)
          or (key.0 == stored.owner and stored.read_for_index(old @date).has_date(key.1)))
    }

    claim every officer_id: Text {
      @officer.has(officer_id) == ((old @officer).has(officer_id) or officer_id == stored.owner)
    }

    claim every month: YearMonth {
      @paid.has(month)
        == ((old @paid).has(month) or stored.read_for_index(old @date).has_line_in(month))
    }

    debt = stored.read_for_index(@date)
    @officer.add(stored.owner)

    // The store refuses any change that would give an officer's date to two debts.
    spec dates = debt.dates()
    spec var dates_done = 0
    for day in debt.dates() {
      invariant every key: (Text, Date) {
        @date.has(key)
          == ((old @date).has(key) or (key.0 == stored.owner and dates[..dates_done].has(key.1)))
      }

      @date.add_unique((stored.owner, day))
      spec dates_done += 1
    }

    spec var lines_done = 0
    for it in debt.pay_lines {
      invariant every month: YearMonth {
        @paid.has(month)
          == ((old @paid).has(month)
            or any i in 0..lines_done { debt.pay_lines[i].made_on.year_month() == month })
      }

      @paid.add(it.made_on.year_month())
      spec lines_done += 1
    }

    if debt.replacement() is some(day) { @replacement.add(day.year_month()) }
    if debt.stage is not :taken(_) | :withdrawn(_) | :rejected(_) | :reversed(_) {
      @unsettled.add(debt.original_day())
    }

    if debt.stage is :reported(_) | :unassigned { @to_plan.add(stored.owner) }
  }
}

// The owner of each open invitation, by its person's id. That's whoever last sent it, changed its
// role or enabled its person. One that's untouched since an earlier release has no row.
pub type Invitations = store.Table<Text, Text, store.InMemory, InvitationIndexes>

pub data InvitationIndexes { owner: store.Index<Text> }

pub InvitationIndexes is store.Indexes<Text, Text> {
  fn add_keys(edit self, _id: Text, owner_id: Text) { @owner.add(owner_id) }
}

pub type State {
  pub names: store.Table<Text, UserName> = store.Table(),  // by user id
  pub debts: Debts = store.Table(),                        // by id
  pub scales: List<Scale> = [],                            // in order of date
  pub invitations: Invitations = store.Table(),
}

pub State is store.Tables

pub const database = saved_state.Database<State>.new()

// Users sign in with an email address that they've shown is theirs. Their session is in a cookie.
pub const store_options: saved_state.Options = saved_state.Options {
  members: members.Options {
    token_transport: :cookie,
    names: :confirmed_emails,
    // This lets one admin remove another who has left.
    top_role: Role.admin.rank(),
  },
}

pub State is saved_state.Stored {
  keeps_members = true
  keeps_jobs = true
  staff_role = Role.planner.rank()  // The lowest rank for an export that takes `Staff`.

  // This runs after every change, whichever mutation, job or sign-up made it. If a rule is broken,
  // nothing is saved. state.tests breaks each of them on purpose.
  fn rules(before: State, after: State, edit tx: saved_state.Tx) {
    State { names, debts, scales, invitations } = after

    only_own_name = names.all_changes(before.names, (member_id, _, _) => member_id == tx.user_id)
    tx.guard_rule(
      "only a planner can set someone else's name",
      only_own_name or tx.role >= Role.planner.rank(),
    )

    // A planner can still invite someone again under another name, or withdraw the invitation.
    is_settled = names.all_changes(before.names, (member_id, was, now) => {
      is_invitation = tx.members.get(member_id)?.invited else (now is none)
      was is none
        or tx.role >= Role.admin.rank()
        or (tx.role >= Role.planner.rank() and is_invitation)
    })

    tx.guard_rule("only an admin changes the name of someone who has joined", is_settled)

    // Joining removes the invitation's row.
    is_vouched_for = invitations.all_changes(before.invitations, (member_id, was, _) => {
      (some(owner_id), some(member)) = (was, tx.members.get(member_id)) else return true
      least = if member.role == Role.officer.rank() { Role.planner } else { :admin }
      member.invited
        or (tx.members.get(owner_id) is some(owner)
          and not owner.disabled
          and owner.role >= least.rank())
    })

    tx.guard_rule(
      "nobody joins on an invitation that its owner could no longer send",
      is_vouched_for,
    )

    by_admin = scales == before.scales or tx.role >= Role.admin.rank()
    kept_scales = tx.keeps_rule("only an admin sets the compensation", by_admin)
    proved require kept_scales

    stays_in_order = not scale.are_in_order(before.scales) or scale.are_in_order(scales)
    kept_scale_order = tx.keeps_rule("the scales stay in order of date", stays_in_order)
    proved require kept_scale_order

    is_kept =
      debts.all_changes(before.debts, (_, was, now) => was is none or was?.owner == now?.owner)
    kept_debts = tx.keeps_rule("a claim is never deleted, or moved to another officer", is_kept)
    proved require kept_debts

    starts_right = debts.all_changes(before.debts, (_, was, now) => {
      (none, some(row)) = (was, now) else return true
      row.read(read_as(tx.user_id)) is some(own) and debt_rules.is_only_a_report(own)
    })

    kept_start =
      tx.keeps_rule("a claim starts as a report, in its officer's own name", starts_right)
    proved require kept_start

    stays_owed =
      all_edits(before.debts, debts, read_as, (_, was, now) => debt_rules.stays_owed(was, now))
    kept_owed = tx.keeps_rule("a day stays owed until it's taken or reversed", stays_owed)
    proved require kept_owed

    keeps_chain =
      all_edits(before.debts, debts, read_as, (_, was, now) => debt_rules.keeps_chain(was, now))
    kept_chain = tx.keeps_rule("a cancellation earns once, and keeps what it earned", keeps_chain)
    proved require kept_chain

    in_order =
      all_edits(before.debts, debts, read_as, (_, was, now) => debt_rules.moves_in_order(was, now))
    kept_order = tx.keeps_rule("a replacement is only given to a day that has none", in_order)
    proved require kept_order

    pays = all_edits(
      before.debts,
      debts,
      read_as,
      (_, was, now) => debt_rules.pays_by_notice(was, now, before.scales),
    )
    kept_pay = tx.keeps_rule("each cancellation earns by its own notice", pays)
    proved require kept_pay

    is_dated = all_edits(
      before.debts,
      debts,
      read_as,
      (_, was, now) => debt_rules.dates_link_truly(was, now),
    )
    kept_link =
      tx.keeps_rule("a cancellation is saved as announced, on the day it's accepted", is_dated)
    proved require kept_link

    is_corrected = all_edits(
      before.debts,
      debts,
      read_as,
      (_, was, now) => debt_rules.corrects_truly(was, now, before.scales),
    )
    kept_correction = tx.keeps_rule(
      "a correction changes one announcement, which earns by its new notice",
      is_corrected,
    )
    proved require kept_correction

    is_reversed =
      all_edits(before.debts, debts, read_as, (_, was, now) => debt_rules.reverses_truly(was, now))
    kept_reversal = tx.keeps_rule("a reversal undoes just the last cancellation", is_reversed)
    proved require kept_reversal

    is_unshared = debts.all_changes(before.debts, (_, was, now) => {
      row = now else return true
      day = row.read(read_as(row.owner))?.stage.day() else return true
      earlier = was?.read(read_as(row.owner))

      // A reversal goes back to a date that the chain already has.
      earlier?.stage.day() == day
        or earlier?.link_on(day) is not none
        or debts.count_by(it => it.date, (row.owner, day)) <= 1
    })

    kept_dates =
      tx.keeps_rule("a claim never gets a date that the officer has for another", is_unshared)
    proved require kept_dates

    is_fresh = all_edits(
      before.debts,
      debts,
      read_as,
      (_, was, now) => debt_rules.leaves_canceled_dates(was, now),
    )
    kept_canceled = tx.keeps_rule("a canceled date never comes back as a replacement", is_fresh)
    proved require kept_canceled

    is_in_time = debts.all_changes(before.debts, (_, was, now) => {
      row = now else return true
      reader = read_as(row.owner)
      row.read(reader) is some(debt)
        and debt_rules.keeps_to_calendar(was?.read(reader)?.stage, debt)
    })

    kept_calendar =
      tx.keeps_rule("nothing is taken or announced early, or assigned late", is_in_time)
    proved require kept_calendar

    is_planner = tx.role >= Role.planner.rank()
    by_right_person = all_edits(before.debts, debts, read_as, (owner, was, now) => {
      if owner == tx.user_id { not debt_rules.is_decision(was, now) } else { is_planner }
    })

    kept_people = tx.keeps_rule(
      "nobody decides their own claim, and only a planner touches another's",
      by_right_person,
    )
    proved require kept_people

    is_admin = tx.role >= Role.admin.rank()
    by_other_admin = all_edits(before.debts, debts, read_as, (owner, was, now) => {
      not debt_rules.needs_admin(was, now) or (is_admin and owner != tx.user_id)
    })

    kept_earnings =
      tx.keeps_rule("only an admin changes earned hours, and never their own", by_other_admin)
    proved require kept_earnings

    is_paid_for = all_edits(before.debts, debts, read_as, (owner, was, now) => {
      debt_rules.pays_unless_handed_back(was, now, by_officer: owner == tx.user_id)
    })

    kept_hand_back = tx.keeps_rule(
      "a lost day earns hours, unless its officer hands it back, it's taken back in time or it's released once past",
      is_paid_for,
    )
    proved require kept_hand_back

    is_own_word = all_edits(before.debts, debts, read_as, (owner, was, now) => {
      debt_rules.leaves_reports_to_officer(was, now, by_officer: owner == tx.user_id)
    })

    kept_reports =
      tx.keeps_rule("only its officer makes, alters or withdraws a report", is_own_word)
    proved require kept_reports

    is_recorded = all_edits(
      before.debts,
      debts,
      read_as,
      (_, was, now) => debt_rules.adds_to_history(was, now, tx.user_id),
    )
    kept_history = tx.keeps_rule("each step is added to the history, under its author", is_recorded)
    proved require kept_history

    is_true = debts.all_changes(before.debts, (_, was, now) => {
      row = now else return true
      reader = read_as(row.owner)
      debt = row.read(reader) else return false
      earlier = was?.read(reader) else return debt_rules.begins_history(debt, tx.user_id)
      debt_rules.does_what_history_says(earlier, debt)
    })

    kept_truth = tx.keeps_rule("the history says what was done", is_true)
    proved require kept_truth

    has_figures = all_edits(
      before.debts,
      debts,
      read_as,
      (_, was, now) => debt_rules.records_before_and_after(was, now),
    )
    kept_figures =
      tx.keeps_rule("a mistake that's put right is recorded, before and after", has_figures)
    proved require kept_figures

    keeps_lines =
      all_edits(before.debts, debts, read_as, (_, was, now) => debt_rules.keeps_pay_lines(was, now))
    kept_lines = tx.keeps_rule("a payroll line never changes or goes", keeps_lines)
    proved require kept_lines

    adds_up = all_edits(
      before.debts,
      debts,
      read_as,
      (_, was, now) => debt_rules.pays_the_difference(was, now),
    )
    kept_sum = tx.keeps_rule("a claim's payroll lines add up to its hours", adds_up)
    proved require kept_sum

    is_told =
      all_edits(before.debts, debts, read_as, (_, was, now) => debt_rules.tells_payroll(was, now))
    kept_telling = tx.keeps_rule("payroll gets one line for what was done", is_told)
    proved require kept_telling
  }

  // The rules only see changes. This also stops a release from starting on scales that are out of
  // order, which would pay by the wrong one.
  fn invariants(_before: State, after: State, edit checks: saved_state.Checks) {
    checks.guard_rule("the saved scales are in order of date", scale.are_in_order(after.scales))
  }
}

// Tests each debt that a change has edited. `rule` gets its owner, and the debt before and after.
// The caller brings the readers, so that no other code can use this to look inside a debt.
fn all_edits(
  before: Debts,
  after: Debts,
  reader_for: fn(Str) -> Reader,
  rule: fn(Str, Debt, Debt) -> Bool,
) -> Bool {
  after.all_changes(before, (_, old_row, new_row) => {
    (some(was), some(now)) = (old_row, new_row) else return true
    reader = reader_for(was.owner)
    was.read(reader) is some(old_debt)
      and now.read(reader) is some(new_debt)
      and rule(was.owner, old_debt, new_debt)
  })
}
