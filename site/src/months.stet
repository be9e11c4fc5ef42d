// The parts of a calendar.
import icons { Icon }
import time { Date, YearMonth }
import ../../share/days

pub view MonthStepper(month: YearMonth, on.change: YearMonth) {
  <div class="row month-stepper">
    <button
      type="button"
      class="icon"
      aria-label="Previous month"
      on.click={on.change(month.plus_months(-1) else month)}
    >
      <Icon name={icons.chevron_left}/>
    </button>
    <strong aria-live="polite">{days.month(month)}</strong>
    <button
      type="button"
      class="icon"
      aria-label="Next month"
      on.click={on.change(month.plus_months(1) else month)}
    >
      <Icon name={icons.chevron_right}/>
    </button>
  </div>
}

// Lays a month out in weeks that start on Monday. `cell` draws what's in a day.
pub view MonthGrid(month: YearMonth, today: Date, cell: view(Date), ...div) {
  <div ...>
    <div class="week-names" aria-hidden="true">
      for name in ["Mon", "Tue", "Wed", "Thu", "Fri", "Sat", "Sun"] { <span>{name}</span> }
    </div>
    <ol class="month">
      for day in month.first_day().through(month.last_day()) key day.day {
        <li aria-current={if day == today { "date" }} style.grid-column="{day.weekday()}">
          cell(day)
        </li>
      }
    </ol>
  </div>
}
