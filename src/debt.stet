// A debt is one lost rest day, with the whole chain of its postponements. The screens call it a
// claim, but that word is reserved in Stet. steps.stet says how a debt moves on.
import time { Date, YearMonth }
import server/store
import ../share/line_kind { LineKind }
import ../share/scale { Award, Hours }

pub type Note = Text where it.char_count() <= 300, "Keep this to 300 characters."

pub type Explanation = Text
  where not it.is_blank() and it.char_count() <= 300, "Say why, in up to 300 characters."

// What's said about one cancellation.
pub data Report { day: Date, announced_on: Date, reason: Note } where announced_on <= day

// A report that has been accepted. Its hours are saved, so that a new scale can't change them.
pub data Cancellation { report: Report, hours: Award, accepted_on: Date }

// One line for payroll. The chain has the figures as they now stand, but a line never changes.
pub data PayLine {
  kind: LineKind,
  day: Date,
  announced_on: Date,
  made_on: Date,
  hours: Hours,
  reason: Note,
}

pub fn Cancellation.pay_line(self) -> PayLine {
  Report { day, announced_on, .. } = @report
  PayLine {
    kind: :cancellation,
    day,
    announced_on,
    made_on: @accepted_on,
    hours: @hours,
    reason: "",
  }
}

// Where the end of the chain stands. A report is about the original day if no cancellation has been
// accepted yet, and otherwise about the latest replacement.
pub type Stage =
  | reported(Report)
  | returned(Report)
  | withdrawn(Report)
  | rejected(Report)
  | unassigned
  | booked(Date)
  | taken(Date)
  | reversed(Report)  // The original cancellation was accepted, but never happened.

// A void claim has ended for good with nothing owed, and has given up its date.
pub fn Stage.is_void(self) -> Bool { self is :withdrawn(_) | :rejected(_) | :reversed(_) }

pub type Step =
  | report(Report)
  | correct(Report)  // An officer corrects their report. An admin's is `correct_announcement`.
  | withdraw
  | accept
  | send_back(Explanation)
  | reject(Explanation)
  | assign(Date)
  | cancel(Note)  // A planner cancels a replacement, which needs no report.
  | hand_back     // The officer asks for another day, which earns nothing.
  | confirm_taken
  | reopen
  | take_back(Date, Explanation)
  | correct_announcement(day: Date, announced_on: Date, why: Explanation)
  | reverse(Date, Explanation)
  | record_taken(Date, Explanation)  // The officer had the day off without its being booked.
  | release(Date, Explanation)       // A booked day has passed unused, which earns nothing.

// The day that a step puts a mistake right about, or none for any other step.
pub table Step.mistaken_day(self) -> Date? {
  :take_back(day, _) or :correct_announcement(day, _, _) or :reverse(day, _) => day
  else => none
}

// How a debt stood. `link` is the cancellation of the day in question, if its chain had one.
pub data Standing { link: Cancellation?, replacement: Date?, hours: Hours }

pub data Change { before: Standing, after: Standing }

// Only a step that puts a mistake right has a `change`.
pub data Entry { on: Date, by: Text, step: Step, change: Change? = none }

pub data Debt {
  cancellations: List<Cancellation>,
  stage: Stage,
  history: List<Entry>,
  pay_lines: List<PayLine>,
} where is_possible(stage, is_accepted: cancellations.size > 0)

pub Debt is store.Row {
  version = 2
  fn upgrade(take earlier: DebtV1) -> Debt { with_pay_lines(earlier) }
}

// A debt as it was saved while its chain could only grow, and so served as its payroll lines.
data DebtV1 { cancellations: List<Cancellation>, stage: Stage, history: List<Entry> }
  where is_possible(stage, is_accepted: cancellations.size > 0)

pub DebtV1 is store.Row

fn with_pay_lines(take earlier: DebtV1) -> Debt {
  claim result.cancellations == (old earlier).cancellations
  claim result.stage == (old earlier).stage and result.history == (old earlier).history

  // Payroll is shown the same lines as before, and they add up to the chain's hours.
  claim result.pay_lines.size == result.cancellations.size
  claim every i, link in result.cancellations {
    line = result.pay_lines[i]
    line.kind is :cancellation
      and line.reason == ""
      and line.hours == link.hours
      and line.made_on == link.accepted_on
      and line.day == link.report.day
      and line.announced_on == link.report.announced_on
  }

  claim result.pay_lines.sum(line => line.hours.units)
    == result.cancellations.sum(link => link.hours.units)

  DebtV1 { cancellations, stage, history } = take earlier
  pay_lines = cancellations.map(it => it.pay_line())
  Debt { cancellations, stage, history, pay_lines }
}

// Only a day that's owed can be replaced, and a claim only ends untaken if its chain is empty.
table is_possible(stage: Stage, is_accepted: Bool) -> Bool {
  :reported(_) or :returned(_)  | _ => true
  :withdrawn(_) or :rejected(_) | _ => not is_accepted
  :reversed(_)                  | _ => not is_accepted
  _                             | _ => is_accepted
}

pub fn Debt.new(report: Report, by: Str, on: Date) -> Debt {
  entry = Entry { on, by, step: :report(report) }
  Debt { cancellations: [], stage: :reported(report), history: [entry], pay_lines: [] }
}

pub fn Debt.is_accepted(self) -> Bool { @cancellations.size > 0 }

pub fn Debt.is_owed(self) -> Bool { @is_accepted() and @stage is not :taken(_) }

pub fn Debt.hours(self) -> Hours { @cancellations.sum(it => it.hours) }

// The report that's waiting for a planner, or for its officer to correct it.
pub fn Debt.open_report(self) -> Report? {
  if @stage is :reported(report) | :returned(report) { report } else { none }
}

// The day off that's booked or has been taken. One that's reported as canceled doesn't count.
pub fn Debt.replacement(self) -> Date? {
  if @stage is :booked(day) | :taken(day) { day } else { none }
}

// The date at the end of the chain, which doesn't stand as an accepted cancellation.
pub table Stage.day(self) -> Date? {
  :reported(report) or :returned(report) or :withdrawn(report) or :rejected(report) => report.day
  :reversed(report)           => report.day
  :booked(day) or :taken(day) => day
  :unassigned                 => none
}

pub fn Debt.original_day(self) -> Date {
  @cancellations.first()?.report.day else @stage.day() else panic("a debt has a date")
}

// When this day was last given as the debt's replacement.
pub fn Debt.assigned_on(self, day: Date) -> Date? {
  claim (result is none) == @history.all(it => it.step != :assign(day))
  claim every i, entry in @history {
    is_latest = every j in i + 1..@history.size { @history[j].step != :assign(day) }
    if entry.step == :assign(day) and is_latest { result == entry.on }
  }

  @history.last_where(it => it.step == :assign(day))?.on
}

// Whether this has ever been assigned as the debt's replacement day. An assignment that was taken
// back doesn't count.
pub fn Debt.was_given(self, day: Date) -> Bool {
  @history.count(it => it.step == :assign(day))
    > @history.count(it => it.step is :take_back(taken_back, _) and taken_back == day)
}

// Whether the day that was last marked as taken was recorded without ever being booked. That step
// may not be the latest, since an announcement can be corrected afterwards.
pub fn Debt.was_taken_unbooked(self) -> Bool {
  @history.last_where(it => it.step is :confirm_taken | :record_taken(_, _))?.step
    is some(:record_taken(_, _))
}

pub fn Debt.was_released_by_planner(self, day: Date) -> Bool {
  @history.any(it => it.step is :release(released, _) and released == day)
}

pub fn Debt.was_released_by_reversal(self, day: Date) -> Bool {
  @history.any(it => it.step is :reverse(_, _) and it.change?.before.replacement == day)
}

// Where this day's cancellation is in the chain.
pub fn Debt.position_of(self, day: Date) -> Int? {
  claim (result is none) == @cancellations.all(it => it.report.day != day)
  claim if result is some(at) {
    0 <= at < @cancellations.size and @cancellations[at].report.day == day
  }

  @cancellations.find_where(it => it.report.day == day)
}

pub fn Debt.link_on(self, day: Date) -> Cancellation? { @cancellations[try @position_of(day)] }

pub fn Debt.standing(self, day: Date) -> Standing {
  Standing { link: @link_on(day), replacement: @replacement(), hours: @hours() }
}

// The officer's dates that belong to this debt, and so can't belong to another.
pub fn Debt.dates(self) -> List<Date> {
  claim every day: Date { result.has(day) == @has_date(day) }

  var dates = @cancellations.map(it => it.report.day)
  if not @stage.is_void() and @stage.day() is some(day) { dates.push(day) }

  dates
}

// A void claim has no date. Nor does a replacement count once it has been handed back, taken back
// or released. This spells the stages out, so that it also checks `is_void`.
pub spec fn Debt.has_date(self, day: Date) -> Bool {
  @cancellations.any(link => link.report.day == day) or match @stage {
    :reported(report) | :returned(report) => report.day == day
    :booked(last) | :taken(last) => last == day
    :withdrawn(_) | :rejected(_) | :reversed(_) | :unassigned => false
  }
}

pub spec fn Debt.has_line_in(self, month: YearMonth) -> Bool {
  @pay_lines.any(line => line.made_on.year_month() == month)
}

// A wait counts only once the day is accepted. It then runs from the original day until the day is
// taken, however often it has moved.
pub fn Debt.days_waited(self, today: Date) -> Int {
  if not @is_accepted() { return 0 }
  until = if @stage is :taken(day) { day } else { today }
  max(0, time.days_between(@original_day(), until))
}
