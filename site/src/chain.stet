// Draws a claim's chain of postponements, as a row of leaves from a calendar.
import icons { Icon }
import time { Date }
import ../../share/days
import ../../share/scale
import ../../share/status { Status }
import ../../src/claims { Claim, Link }

pub view Chain(shown: Claim) {
  <ol class="chain" aria-label="Chain of postponements">
    for i, link in shown.canceled key i {
      <Stop
        day={link.day}
        look="canceled"
        title={if i == 0 { "Canceled" } else { "Canceled again" }}
      >
        <Earnings link={link} is_earned/>
      </Stop>
    }
    if shown.reported is some(link) {
      <Stop day={link.day} look="reported" title="Reported canceled">
        <Earnings link={link} is_earned={false}/>
      </Stop>
    } else if shown.replacement is some(day) {
      <Stop day={day} look={look_of(shown.status)} title={shown.status.label}></Stop>
    } else if shown.status is :needs_day {
      <li class="stop unassigned">
        <span class="leaf"><Icon name={icons.calendar_plus}/></span>
        <strong>"Still owed"</strong>
      </li>
    }
  </ol>
}

table look_of(status: Status) -> Literal {
  :taken      => "taken"
  :to_confirm => "passed"
  else        => "booked"
}

view Stop(day: Date, look: Literal, title: Str, children: view()) {
  <li class="stop {look}">
    <time class="leaf" datetime="{day}">
      <span>"{days.weekday(day)} "</span>
      <b>"{day.day} "</b>
      <span>{days.short_month(day)}</span>
    </time>
    <strong>{title}</strong>
    children()
  </li>
}

view Earnings(link: Link, is_earned: Bool) {
  <small>{days.notice(link.notice)}</small>
  if link.hours is some(hours) {
    <small class="earnings" class.earned={is_earned and hours > 0}>
      if is_earned { "+{scale.with_unit(hours)}" } else { "{scale.with_unit(hours)} if accepted" }
    </small>
  }
}

pub view StatusBadge(status: Status) { <span class="badge {status.tone}">{status.label}</span> }
