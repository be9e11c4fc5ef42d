// Reporting a canceled rest day.
import router
import time { Date }
import widgets/toasts
import ../../share/days
import ../../share/scale
import ../../src/claims { Link }
import ../../src/compensation
import ../../src/officers
import ../../src/reporting
import ./layout { Field, Shell }

// A replacement day's own screen links here, with its date.
view ReportScreen(day: Date? = none) at "/report" in Shell {
  <title>"Report a canceled day"</title>
  <header>
    <hgroup>
      <h1>"Report a canceled day"</h1>
      <p>"It can be an ordinary rest day, or a replacement for one."</p>
    </hgroup>
  </header>

  // allow(unchecked-edit): This only adds a report. The date in the address is a suggestion.
  <form
    class="card short-form"
    on.submit={
      _ = await Server.reporting.report(form)
      toasts.show("Your report has gone to the planners.", kind: :success)
      router.push("/")
    }
  >
    <ReportFields first_day={day}/>
    <footer>
      <button type="button" on.click={router.push("/")}>"Cancel"</button>
      <button class="primary">"Send to the planners"</button>
    </footer>
  </form>
}

// With `earlier`, the fields start from a report that's being corrected.
pub view ReportFields(first_day: Date?, earlier: Link? = none, is_day_fixed: Bool = false) {
  var day = first_day
  var announced_on = earlier?.announced_on

  <Field
    label="Rest day that was canceled"
    name="day"
    type="date"
    value={edit @day}
    readonly={is_day_fixed}
    required
  />
  if earlier is none and @day is some(day) { <ReplacementHint day={day}/> }
  <Field
    label="Announced on"
    hint="The day that you were told you'd be working."
    name="announced_on"
    type="date"
    value={edit @announced_on}
    required
  />
  <Field
    label="What it was canceled for"
    hint="This is optional. An operation or a court date helps the planner to check it."
    name="reason"
    value={earlier?.reason else ""}
    autocomplete="off"
  />
  if @day is some(day) and @announced_on is some(announced_on) and announced_on <= day {
    <Estimate day={day} announced_on={announced_on}/>
  }
}

view ReplacementHint(day: Date) {
  live statement = Server.officers.mine()

  if @statement?.claims.first_where(it => it.is_owed and it.replacement == day) is some(holder) {
    <p class="alert">
      "This is your replacement for {days.long(holder.original_day)}, so the report goes on that claim. It stays one day owed."
    </p>
  }
}

// Says what a cancellation would earn.
pub view Estimate(day: Date, announced_on: Date) {
  live force = Server.compensation.current()
  live notice = days.notice_days(announced_on, day)

  <p class="alert primary" role="status">
    if @force is some(force) and scale.in_force(force.scales, announced_on) is some(in_force) {
      "That's {days.notice(@notice)}, which earns {scale.with_unit(in_force.hours_for(@notice))}."
    } else {
      "That's {days.notice(@notice)}."
    }
  </p>
}
