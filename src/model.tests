// Plays a month of random requests against the real mutations and against a plain model, which is
// written from the rules in NOTES.md and README.md alone. Two officers compete for a few dates, so
// clashes are common.
import calls { Seen }
import random
import zone { Zone }
import server/saved_state
import ../share/scale { Hours }
import ./access
import ./claims
import ./dates { march }
import ./mistakes { Quote }
import ./planning
import ./reporting
import ./state { State }
import ./steps { usual_scales }

// Days are days of March. An original day was assigned on day 0.
data Link { day: Int, assigned_on: Int, announced_on: Int, accepted_on: Int, hours: Hours }
data Paid { kind: Text, day: Int, announced_on: Int, on: Int, hours: Hours }

// On this day the scale's middle band goes from 4.5 hours to 6, backdated to the 1st.
const day_of_rise = 16

fn earns(notice: Int, today: Int) -> Hours {
  if notice < 5 { 8 } else if notice >= 15 { 0 } else if today < day_of_rise { 4.5 } else { 6 }
}

data Lost {
  id: Text,
  officer: Text,
  canceled: List<Link> = [],
  last: Int?,                 // This is the day that's reported, booked or taken.
  announced_on: Int? = none,  // This is set while a report is open.
  assigned_on: Int = 0,
  handed_back: List<Int> = [],  // A day that's released counts as one of these.
  taken_back: List<Int> = [],   // A recorded day that's undone counts as one of these.
  is_returned: Bool = false,
  is_taken: Bool = false,
  is_recorded: Bool = false,  // It was taken without being booked.
  paid: List<Paid> = [],
}

fn Lost.is_booked(self) -> Bool {
  @last is not none and @announced_on is none and not @is_taken
}

fn Lost.replacements(self) -> List<Int> {
  var days = @handed_back + @taken_back
  if @canceled.is_empty() { return days }
  days += @canceled[1..].map(it => it.day)
  if @last is some(day) { days.push(day) }
  days
}

fn Lost.cancel(edit self, announced_on: Int, today: Int) {
  day = @last else never
  hours = earns(day - announced_on, today)
  @canceled.push(Link { day, assigned_on: @assigned_on, announced_on, accepted_on: today, hours })
  @paid.push(Paid { kind: "Cancellation", day, announced_on, on: today, hours })
  (@last, @announced_on, @is_returned) = (none, none, false)
}

// Returns whether the correction is allowed.
fn Lost.correct_announcement(edit self, day: Int, announced_on: Int, today: Int) -> Bool {
  at = @canceled.find_where(it => it.day == day) else return false
  (link, hours) = (@canceled[at], earns(day - announced_on, today))
  if not (link.assigned_on <= announced_on <= min(day, link.accepted_on)) { return false }
  if announced_on == link.announced_on and hours == link.hours { return false }
  @paid.push(Paid { kind: "Correction", day, announced_on, on: today, hours: hours - link.hours })
  @canceled[at] = Link { ..link, announced_on, hours }
  true
}

fn Lost.reverse(edit self, today: Int) {
  Link { day, assigned_on, announced_on, hours, .. } = @canceled.pop() else never
  @paid.push(Paid { kind: "Reversal", day, announced_on, on: today, hours: -hours })
  if @last is some(released) { @handed_back.push(released) }
  (@last, @assigned_on) = (if @canceled.is_empty() { none } else { some(day) }, assigned_on)
}

// Counts the nights since the original day on which the day still hadn't been taken.
fn Lost.wait(self, today: Int) -> Int {
  original = @canceled.first()?.day else return 0
  var nights = 0
  for day in original..today {
    if @is_taken and @last is some(taken) and day >= taken { break }
    nights += 1
  }

  nights
}

type Move =
  | report
  | correct
  | accept
  | send_back
  | reject
  | withdraw
  | assign
  | record_taken
  | cancel
  | hand_back
  | confirm_taken
  | release
  | reopen
  | take_back
  | correct_announcement
  | reverse

fn Move.is_planners(self) -> Bool {
  self is :accept | :send_back | :reject | :assign | :record_taken | :cancel | :release | :take_back
}

fn Move.is_admins(self) -> Bool { self is :correct_announcement | :reverse }

// `at` is the position of the claim, for every move but a report.
data Request { move: Move, officer: Text, at: Int, day: Int, announced_on: Int, today: Int }

// Returns whether the request should succeed.
fn in_model(edit model: List<Lost>, request: Request) -> Bool {
  Request { move, officer, at, day, announced_on, today } = request
  holder = model.find_where(
    it => it.officer == officer and (it.last == day or it.canceled.any(link => link.day == day))
  )

  // A date that an officer has handed back is never a second lost day of theirs.
  was_handed_back = model.any(it => it.officer == officer and it.handed_back.has(day))
  if move is :report {
    if holder is none and was_handed_back { return false }
    return report_in_model(edit model, request, holder)
  }

  edit lost = model[at]
  last = lost.last else 0
  match move {
    :accept if lost.announced_on is some(announced) => lost.cancel(announced, today)
    :send_back if lost.announced_on is not none and not lost.is_returned => lost.is_returned = true
    :correct if lost.announced_on is not none and announced_on <= min(day, today) => {
      is_allowed = if lost.canceled.is_empty() {
        day == last or (holder is none and not was_handed_back)
      } else {
        day == last and announced_on >= lost.assigned_on
      }

      if not is_allowed { return false }
      (lost.last, lost.announced_on, lost.is_returned) = (day, announced_on, false)
    }
    :withdraw | :reject if lost.announced_on is not none => {
      (lost.announced_on, lost.is_returned) = (none, false)
      if lost.canceled.is_empty() { lost.last = none }
    }
    :assign
      if lost.last is none and not lost.canceled.is_empty() and day >= today and holder is none =>
        (lost.last, lost.assigned_on) = (day, today)
    :record_taken if lost.last is none and holder is none => {
      latest = lost.canceled.last() else return false
      if day > today or day < latest.announced_on { return false }
      (lost.last, lost.is_taken, lost.is_recorded) = (day, true, true)
    }
    :cancel if lost.is_booked() and last >= today => lost.cancel(today, today)
    :hand_back if lost.is_booked() and last > today => {
      lost.handed_back.push(last)
      lost.last = none
    }
    :confirm_taken if lost.is_booked() and last <= today => lost.is_taken = true
    :release if lost.is_booked() and day == last and last < today => {
      lost.handed_back.push(last)
      lost.last = none
    }
    :reopen if lost.is_recorded => {
      lost.taken_back.push(last)
      (lost.last, lost.is_taken, lost.is_recorded) = (none, false, false)
    }
    :reopen if lost.is_taken => lost.is_taken = false
    :take_back if lost.is_booked() and day == last and lost.assigned_on == today => {
      lost.taken_back.push(last)
      lost.last = none
    }
    :correct_announcement => return lost.correct_announcement(day, announced_on, today)
    :reverse
      if lost.canceled.last()?.day == day and lost.announced_on is none and not lost.is_taken =>
        lost.reverse(today)
    else => return false
  }

  true
}

fn report_in_model(edit model: List<Lost>, request: Request, holder: Int?) -> Bool {
  Request { officer, day, announced_on, today, .. } = request
  if announced_on > min(day, today) { return false }
  at = holder else {
    model.push(Lost { id: "", officer, last: day, announced_on })
    return true
  }

  edit lost = model[at]
  if not lost.is_booked() or lost.last != day or announced_on < lost.assigned_on { return false }
  lost.announced_on = announced_on
  true
}

fn planner() -> saved_state.Tx { saved_state.fake_tx("pat", Moment.epoch(), 1) }

fn shown(db: State, id: Str, today: Int) -> claims.Claim {
  viewer = access.author(planner())
  claims.shown(db, viewer, access.debt(db, viewer, id), march(today))
}

// Returns the id of the claim that the request was about.
fn in_store(edit db: State, request: Request, id: Str, serial: Int) -> Text {
  (utc, day) = (Zone.new_utc(), march(request.day))
  now = march(request.today).start_of_day() + 1s * serial
  var tx = if request.move.is_admins() {
    saved_state.fake_tx("al", now, 5)
  } else if request.move.is_planners() {
    saved_state.fake_tx("pat", now, 1)
  } else {
    saved_state.fake_tx(request.officer, now)
  }

  if request.move is :report {
    return reporting.report(edit db, edit tx, utc, day, march(request.announced_on), "")
  }

  seen = Seen.of(shown(db, id, request.today).version)
  match request.move {
    :accept => planning.accept(edit db, edit tx, utc, seen)
    :send_back => planning.send_back(edit db, edit tx, utc, seen, "Why?")
    :reject => planning.reject(edit db, edit tx, utc, seen, "No.")
    :correct => reporting.correct(edit db, edit tx, utc, seen, day, march(request.announced_on), "")
    :assign => planning.assign(edit db, edit tx, utc, seen, day)
    :record_taken => planning.record_taken(edit db, edit tx, utc, seen, day, "Why")
    :cancel => planning.cancel(edit db, edit tx, utc, seen, "")
    :withdraw => reporting.withdraw(edit db, edit tx, utc, seen)
    :hand_back => reporting.hand_back(edit db, edit tx, utc, seen)
    :confirm_taken => reporting.confirm_taken(edit db, edit tx, utc, seen)
    :release => planning.release(edit db, edit tx, utc, seen, day, "Why")
    :take_back => mistakes.take_back(edit db, edit tx, utc, seen, day, "Why")
    :reverse => mistakes.reverse(edit db, edit tx, utc, seen, day, "Why")
    :correct_announcement => {
      announced_on = march(request.announced_on)
      quote = Quote {
        hours: scale.earned(db.scales, announced_on, request.day - request.announced_on),
      }

      mistakes.correct_announcement(
        edit db,
        edit tx,
        utc,
        seen,
        Seen.of(quote),
        day,
        announced_on,
        "Why",
      )
    }
    :reopen | :report => reporting.reopen(edit db, edit tx, utc, seen)
  }

  id
}

// A release, or a step that puts a mistake right, names one of its claim's own days, and a recorded
// day is near the last announcement. Chance would seldom hit those.
fn aim(edit request: Request, lost: Lost, edit rng: random.Rng) {
  if request.move is :take_back | :release and lost.last is some(day) { request.day = day }
  if request.move is :reverse and lost.canceled.last() is some(link) { request.day = link.day }
  if request.move is :record_taken and lost.canceled.last() is some(link) {
    request.day = (link.announced_on - 1 + rng.below(4)).clamp(1, 31)
  }

  if request.move is :correct_announcement and not lost.canceled.is_empty() {
    link = lost.canceled[rng.below(lost.canceled.size)]
    (request.day, request.announced_on) =
      (link.day, (link.announced_on - 3 + rng.below(6)).clamp(1, 31))
  }
}

fn paid(db: State, id: Str) -> List<Paid> {
  access.debt(db, access.author(planner()), id).debt.pay_lines.map(line => Paid {
    kind: line.kind.label,
    day: line.day.day,
    announced_on: line.announced_on.day,
    on: line.made_on.day,
    hours: line.hours,
  })
}

test "the ledger agrees with a plain model" (seed: u8) {
  set_time_limit(3m)
  var rng = random.new(seed), db = State { scales: usual_scales() }, model = List<Lost>()

  // Reversals would keep every chain short, if it didn't grow more often than it shrinks.
  mix = Move.all[..] + [Move.accept, :assign, :assign, :assign, :cancel, :cancel]
  for serial in 0..900 {
    today = 1 + serial / 30
    if today == day_of_rise { db.scales[0].bands[1].hours = 6 }
    move = if model.is_empty() { Move.report } else { mix[rng.below(mix.size)] }

    // Keeping to the first few claims makes their chains grow long. Most requests pass over those
    // that have ended.
    open = List
      .filled_by(model.size, i => i)
      .filter(i => model[i].last is not none or not model[i].canceled.is_empty())
    at = if open.is_empty() or rng.below(5) == 0 {
      rng.below(max(1, min(model.size, 5)))
    } else {
      open[rng.below(min(open.size, 2))]
    }

    officer = if move is :report { ["ann", "bo"][rng.below(2)] } else { model[at].officer[..] }
    announced_on = (today + 1 - rng.below(6)).clamp(1, 31)

    // One date in three has been a replacement, whatever has become of it since.
    held = model.filter(it => it.officer == officer).flat_map(it => it.replacements())
    is_reused = not held.is_empty() and rng.below(3) == 0
    day = if is_reused { held[rng.below(held.size)] } else { 1 + rng.below(31) }
    var request = Request { move, officer, at, day, announced_on, today }
    if model.get(at) is some(lost) and rng.below(4) > 0 { aim(edit request, lost, edit rng) }

    id = in_store(edit db, request, model.get(at)?.id else "", serial) catch _ { "" }
    expect in_model(edit model, request) == not id.is_empty()
    for edit lost in model {
      if lost.id.is_empty() { lost.id = id }
    }

    expect db.debts.size() == model.size

    // A wait also moves with the date, so this looks at claims that the request didn't touch.
    for other in model {
      expect shown(db, other.id, today).days_waited == other.wait(today)
    }

    lost = model.first_where(it => it.id == id) else continue
    real = shown(db, id, today)
    expect real.is_owed == (not lost.canceled.is_empty() and not lost.is_taken)
    expect real.canceled.map(link => (Int(link.day.day), Int(link.announced_on.day)))
      == lost.canceled.map(link => (link.day, link.announced_on))
    expect real.hours == lost.canceled.sum(link => link.hours)
    expect paid(db, id) == lost.paid
    expect (real.reported?.day else real.replacement)?.day == lost.last
  }
}

test "however an officer goes about it, they save 200 steps in a day and no more" (seed: u8) {
  set_time_limit(3m)
  var rng = random.new(seed), db = State { scales: usual_scales() }, ids = List<Text>()
  var own_steps = 0
  own_moves = Move.all.filter(it => not it.is_planners() and not it.is_admins())
  for serial in 0..1_500 {
    // A planner takes part at first, so that there are claims at each stage.
    moves = if serial < 100 { Move.all[..] } else { own_moves[..] }
    move = if ids.is_empty() { Move.report } else { moves[rng.below(moves.size)] }
    at = rng.below(max(1, ids.size))
    day = 1 + rng.below(31)
    request = Request { move, officer: "ann", at, day, announced_on: min(day, 15), today: 15 }
    id = in_store(edit db, request, ids.get(at) else "", serial) catch _ { continue }
    if own_moves.has(move) { own_steps += 1 }

    // A claim that can take no more steps would only slow the flood.
    ids.retain(other => other != id)
    if shown(db, id, 15).status is not :withdrawn | :rejected | :reversed { ids.push(id) }
  }

  expect own_steps == 200
}
