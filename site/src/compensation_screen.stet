// The force's compensation, which everyone can read and an admin can change.
import time { Date }
import ../../share/days
import ../../share/scale { Scale }
import ../../src/account
import ../../src/compensation
import ./layout { Shell }

view CompensationScreen() at "/compensation" in Shell {
  live me = await Server.account.me()
  live force = await Server.compensation.current()

  <title>"Compensation"</title>
  <header>
    <hgroup>
      <h1>"Compensation"</h1>
      <p>"Each cancellation earns extra hours by its own notice, on top of the day that's owed."</p>
    </hgroup>
    if @me.is_admin {
      <a class="button primary" href="/compensation/new">"Set a new scale"</a>
    }
  </header>
  if @force.scales.is_empty() {
    <p class="empty">"No scale has been set. Claims can't be accepted until an admin sets one."</p>
  }

  current_start = scale.in_force(@force.scales, @force.today)?.starts_on

  for i, shown in @force.scales.reversed() key shown.starts_on {
    position = @force.scales.size - 1 - i
    <article class="card stack">
      <header class="row">
        <h2>{period(@force.scales, position)}</h2>
        if shown.starts_on == current_start { <span class="badge success">"In force"</span> }
      </header>
      <Bands shown={shown}/>
    </article>
  }
  <p class="muted">
    "Notice is counted in calendar days, from the announcement to the rest day. Hours that have been earned stay the same when the scale changes."
  </p>
}

// Says which announcements the scale at this position applies to.
fn period(scales: [Scale], position: Int) -> Text {
  since: Date? = if position > 0 { scales[position].starts_on } else { none }
  until: Date? = scales.get(position + 1)?.starts_on
  match (since, until) {
    (none, none) => "For every cancellation"
    (none, some(end)) => "Announced before {days.long(end)}"
    (some(start), none) => "Announced from {days.long(start)}"
    (some(start), some(end)) => "Announced from {days.long(start)}, and before {days.long(end)}"
  }
}

view Bands(shown: Scale) {
  live most = max(1, shown.bands.map(band => band.hours.units).max() else 0)

  <ol class="bands">
    for i, band in shown.bands key band.least_notice {
      <li>
        <span>{notice_range(shown, i)}</span>
        <span class="track">
          <span class="bar" style.width="{band.hours.units * 100 / @most}%"></span>
        </span>
        <strong class="number">{scale.with_unit(band.hours)}</strong>
      </li>
    }
  </ol>
}

fn notice_range(shown: Scale, position: Int) -> Text {
  least = shown.bands[position].least_notice
  next = shown.bands.get(position + 1)
    else return if least == 0 { "Any notice" } else { "{days.notice(least)} or more" }
  most = next.least_notice - 1
  if most == least { days.notice(least) } else { "{least} to {days.notice(most)}" }
}
