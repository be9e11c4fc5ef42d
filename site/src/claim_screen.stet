// One claim: its chain, what happens next, and its history.
import ../../share/days
import ../../share/scale
import ../../src/claims { Claim }
import ../../src/history { Event }
import ./chain { Chain, StatusBadge }
import ./layout { Shell }
import ./next_step { NextStep }
import ./other_steps { OtherSteps }

view ClaimScreen(id: Text) at "/claims/{id}" in Shell {
  live shown = await Server.claims.one(id)
  live events = await Server.history.of_claim(id)

  <title>"Rest day of {days.long(@shown.original_day)}"</title>
  <header>
    <hgroup>
      <h1>"Rest day of {days.long(@shown.original_day)}"</h1>
      <p class="row">
        <a href="/officers/{@shown.officer_id}">{@shown.officer}</a>
        <StatusBadge status={@shown.status}/>
      </p>
    </hgroup>
  </header>
  if not @shown.status.is_void() {
    <div class="card claim-top">
      <Chain shown={@shown}/>
      <Figures shown={@shown}/>
    </div>
  }
  <div class="columns">
    <section class="stack" aria-label="Next step">
      <NextStep shown={@shown}/>
      <OtherSteps shown={@shown}/>
    </section>
    <section class="stack"><History events={@events}/></section>
  </div>
}

view Figures(shown: Claim) {
  <dl class="stats">
    <div>
      <dt>"Days owed"</dt>
      <dd>
        if shown.is_owed { "1" } else { "0" }
      </dd>
    </div>
    <div><dt>"Times canceled"</dt><dd>"{shown.canceled.size}"</dd></div>
    <div><dt>"Extra hours"</dt><dd>{scale.figure(shown.hours)}</dd></div>
    <div><dt>"Days waited"</dt><dd>"{shown.days_waited}"</dd></div>
  </dl>
}

view History(events: [Event]) {
  <h2>"History"</h2>
  <ol class="history">
    for i, happened in events key i {
      <li>
        <p>{happened.what}</p>
        for at, change in happened.changes key at { <span class="change">{change}</span> }
        if not happened.note.is_blank() { <q>{happened.note}</q> }
        <small class="muted">"{happened.by} · {days.long(happened.on)}"</small>
      </li>
    }
  </ol>
}
