// The planners' calendar of replacement days.
import icons { Icon }
import router
import time { YearMonth }
import ../../share/days
import ../../src/calendar
import ./layout { Shell }
import ./months { MonthGrid, MonthStepper }

view CalendarScreen(month: YearMonth? = none) at "/calendar" in Shell {
  live shown = await Server.calendar.month(month)

  <title>"Calendar"</title>
  <header>
    <hgroup>
      <h1>"Calendar"</h1>
      <p>
        "{@shown.days_off.size.with_noun("replacement day", "replacement days")} in {days.month(@shown.month)}."
      </p>
    </hgroup>
    <MonthStepper month={@shown.month} on.change={router.replace("/calendar?month={value}")}/>
  </header>
  <MonthGrid class="wall-calendar" month={@shown.month} today={@shown.today}>
    view cell(day) {
      <time datetime="{day}">
        <span class="narrow-only">"{days.weekday(day)} "</span>"{day.day}"
      </time>
      for off in @shown.days_off if off.day == day {
        <a
          href="/claims/{off.id}"
          class="day-off"
          class.taken={off.is_taken}
          class.passed={not off.is_taken and day < @shown.today}
        >
          if off.is_taken { <Icon name={icons.check} aria-label="Taken"/> }
          {off.officer}
        </a>
      }
    }
  </MonthGrid>
  <p class="row">
    <span class="day-off">"Booked"</span>
    <span class="day-off passed">"Passed, but not confirmed"</span>
    <span class="day-off taken">"Taken"</span>
  </p>
}
