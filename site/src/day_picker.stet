// Choosing a replacement day, on a calendar that shows which dates are free.
import calls
import time { Date, YearMonth }
import widgets/toasts
import ../../share/days
import ../../src/calendar
import ../../src/claims { Claim }
import ../../src/officers
import ../../src/planning
import ./months { MonthGrid, MonthStepper }

// The calendar may be out of date by the time a day is chosen. The server decides, and its refusal
// is shown.
pub view AssignForm(shown: Claim) {
  var month: YearMonth? = none
  var chosen: Date? = none
  live decision = calls.deciding_on(shown.version)
  live latest = Server.calendar.month(@month)
  live force = calls.keep_previous(@latest)
  live statement = Server.officers.statement(shown.officer_id)

  fn assign() {
    day = @chosen else fail calls.invalid("Choose a day on the calendar first.")
    await Server.planning.assign(@decision.seen, day)
    toasts.show("{shown.officer} has {days.long(day)} off.", kind: :success)
  }

  <form class="day-picker" on.submit={await assign()}>
    if @force.value is some(force) and @statement is some(statement) {
      <MonthStepper month={force.month} on.change={@month = value}/>
      <fieldset name="day" aria-label="Replacement day">
        <MonthGrid month={force.month} today={force.today}>
          view cell(day) {
            <DayButton
              day={day}
              has_passed={day < force.today}
              use={if day >= force.today { use_of(statement.claims, day) } else { none }}
              others_off={force.days_off.count(it => it.day == day)}
              aria-pressed={@chosen == day}
              on.click={@chosen = day}
            />
          }
        </MonthGrid>
      </fieldset>
    }
    <div class="row">
      <button class="primary">
        if @chosen is some(day) { "Assign {days.long(day)}" } else { "Assign a day" }
      </button>
      <small class="muted">"“2 off” counts others who have that replacement."</small>
    </div>
  </form>
}

view DayButton(day: Date, has_passed: Bool, use: Str?, others_off: Int, ...button) {
  <button
    type="button"
    class="plain"
    aria-label={days.long(day)}
    disabled={has_passed or use is not none}
    ...
  >
    <span>"{day.day}"</span>
    if use is some(word) {
      <small class="danger">{word}</small>
    } else if others_off > 0 and not has_passed {
      <small>"{others_off} off"</small>
    }
  </button>
}

// Says what one of the officer's claims already has this date for.
fn use_of(claims: [Claim], day: Date) -> Literal? {
  if claims.any(it => it.replacement == day) { return "Booked" }
  is_canceled =
    claims.any(it => it.reported?.day == day or it.canceled.any(link => link.day == day))
  if is_canceled { "On duty" } else { none }
}
