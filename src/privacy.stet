// Proves that an officer learns nothing about a colleague's claims. Each proof asks twice, with one
// of those added, changed or removed in between. Nothing calls this code.
import calls { Seen }
import time { Date }
import server/backend { Now, ServerZone, Tx, User }
import server/private_rows { Private }
import ./access
import ./account
import ./claims { Version }
import ./compensation
import ./dates
import ./debt { Debt, Note, Step }
import ./desk
import ./history
import ./ledger
import ./officers
import ./reporting
import ./state { State }

// What becomes of the claim with this id. With no row, it's removed.
pub data Secret { id: Text, row: Private<Debt>? }

// A refusal can give something away too, so those are compared as well.
type Outcome<T, E> = replied(T) | refused(E)

fn outcome<T, E>(db: State, ask: fn(State) -> T fails E) -> Outcome<T, E> {
  :replied(ask(db) catch refusal { return :refused(refusal) })
}

fn is_kept<T, E>(
  db: State,
  user: User,
  secret: Secret,
  ask: fn(State) -> T fails E,
) -> ProofOnly<Bool> {
  // This doesn't ask access.stet, or a slip there would change the rule along with the code.
  is_own = db.debts.get(secret.id)?.owner == user.id or secret.row?.owner == user.id
  if is_own or user.role > 0 { return proof_only(true) }

  var changed = copy db

  // allow(lost-edit): The changed copy is only for asking again.
  if secret.row is some(row) {
    changed.debts.put(secret.id, row)
  } else {
    changed.debts.remove(secret.id)
  }

  // The index finds the officer the same claims, in the same order.
  viewer = access.viewer(user)
  (own, own_after) =
    (access.debts_of(db, viewer, user.id), access.debts_of(changed, viewer, user.id))
  prove every found in own { own_after.any(it => it.id == found.id) }
  prove every found in own_after { own.any(it => it.id == found.id) }
  prove every a in own {
    every b in own_after { a.id != b.id or identical(a, b) }
  }

  proof same_members_sorted(own, own_after, (a, b) => a.id < b.id)

  (before, after) = (outcome(db, ask), outcome(changed, ask))
  proof_only(identical(before, after))
}

// ## Every query that doesn't take `Staff`. Add a proof for each new one.

pub fn in_claim(
  db: State,
  user: User,
  secret: Secret,
  now: Now,
  zone: ServerZone,
  id: Text,
) -> ProofOnly<Bool> fails nothing {
  claim result

  is_kept(db, user, secret, it => claims.one(user, it, now, zone, id))
}

pub fn in_history(db: State, user: User, secret: Secret, id: Text) -> ProofOnly<Bool>
    fails nothing {
  claim result

  is_kept(db, user, secret, it => history.of_claim(user, it, id))
}

pub fn in_own_statement(
  db: State,
  user: User,
  secret: Secret,
  now: Now,
  zone: ServerZone,
) -> ProofOnly<Bool> fails nothing {
  claim result

  is_kept(db, user, secret, it => officers.mine(user, it, now, zone))
}

pub fn in_statement(
  db: State,
  user: User,
  secret: Secret,
  now: Now,
  zone: ServerZone,
  officer_id: Text,
) -> ProofOnly<Bool> fails nothing {
  claim result

  // The prover needs the two cases apart: their own statement, and a refusal.
  if officer_id == user.id {
    return is_kept(db, user, secret, it => officers.statement(user, it, now, zone, user.id))
  }

  is_kept(db, user, secret, it => officers.statement(user, it, now, zone, officer_id))
}

pub fn in_to_do(db: State, user: User, secret: Secret) -> ProofOnly<Bool> fails nothing {
  claim result

  is_kept(db, user, secret, it => desk.to_do(user, it))
}

pub fn in_account(db: State, user: User, secret: Secret) -> ProofOnly<Bool> fails nothing {
  claim result

  is_kept(db, user, secret, it => account.me(user, it))
}

pub fn in_compensation(
  db: State,
  user: User,
  secret: Secret,
  now: Now,
  zone: ServerZone,
) -> ProofOnly<Bool> fails nothing {
  claim result

  is_kept(db, user, secret, it => compensation.current(user, it, now, zone))
}

pub fn in_proposal(
  db: State,
  user: User,
  secret: Secret,
  now: Now,
  zone: ServerZone,
) -> ProofOnly<Bool> fails nothing {
  claim result

  is_kept(db, user, secret, it => compensation.proposal(user, it, now, zone))
}

// ## Changes: whether each is refused, and in what words

// Every mutation about an existing claim checks its dates, or its hours against the scales, and
// then calls `claims.take_seen_step`.
pub fn in_step(
  db: State,
  user: User,
  secret: Secret,
  tx: Tx,
  zone: ServerZone,
  seen: Seen<Version>,
  step: Step,
) -> ProofOnly<Bool> fails nothing {
  claim result

  if tx.user_id != user.id or tx.role != user.role { return proof_only(true) }

  // The prover needs the two cases apart: a claim of their own, and any other id.
  if db.debts.get(seen.value.id) is some(row) and row.owner == user.id {
    // Each thing that the ledger looks up is the same both times.
    author = access.author(tx)
    same_debt = is_kept(db, user, secret, it => access.debt(it, author, seen.value.id))
    prove same_debt
    same_debts = is_kept(db, user, secret, it => access.debts_of(it, author, author.id))
    prove same_debts
    day = match step {
      :correct(report) | :report(report) => report.day
      :assign(assigned) => assigned
      else => dates.today(zone, tx.now)
    }

    same_holder = is_kept(db, user, secret, it => ledger.holder_of(it, author, row.owner, day))
    prove same_holder
    return is_kept(db, user, secret, it => try_step(copy it, tx, zone, seen, step))
  }

  is_kept(db, user, secret, it => try_step(copy it, tx, zone, seen, step))
}

fn try_step(take db: State, tx: Tx, zone: ServerZone, seen: Seen<Version>, step: Step) {
  if step is :report(report) | :correct(report)
      and report.announced_on > dates.today(zone, tx.now) {
    return
  }

  // allow(lost-edit): Only the answer matters.
  claims.take_seen_step(edit db, tx, zone, seen, step)
}

pub fn in_report(
  db: State,
  user: User,
  secret: Secret,
  tx: Tx,
  zone: ServerZone,
  day: Date,
  announced_on: Date,
  reason: Note,
) -> ProofOnly<Bool> fails nothing {
  claim result

  if tx.user_id != user.id or tx.role != user.role { return proof_only(true) }

  // The same claim has the date both times, if any does.
  same_holder =
    is_kept(db, user, secret, it => ledger.holder_of(it, access.author(tx), tx.user_id, day))
  prove same_holder
  is_kept(db, user, secret, it => try_report(copy it, copy tx, zone, day, announced_on, reason))
}

fn try_report(
  take db: State,
  take tx: Tx,
  zone: ServerZone,
  day: Date,
  announced_on: Date,
  reason: Note,
) -> Text {
  // allow(lost-edit): Only the answer matters.
  reporting.report(edit db, edit tx, zone, day, announced_on, reason)
}
