// An officer's rest days, as they see them and as a planner does.
import icons { Icon }
import ../../share/days
import ../../share/scale
import ../../src/account
import ../../src/claims { Claim }
import ../../src/compensation
import ../../src/officers { Statement, Totals }
import ./chain { Chain, StatusBadge }
import ./layout { Shell }

view MyDays() at "/" in Shell {
  live statement = await Server.officers.mine()

  <title>"My rest days"</title>
  <header>
    <h1>"My rest days"</h1>
    <a class="button primary" href="/report"><Icon name={icons.plus}/>"Report a canceled day"</a>
  </header>
  <SetUpHint/>
  <StatementBody
    statement={@statement}
    if_empty="You haven't claimed any days. If a rest day is canceled, report it here and follow it until you've taken it."
  />
}

// This is the first thing that an admin sees on a new server.
view SetUpHint() {
  live me = Server.account.me()
  live force = Server.compensation.current()

  if @me?.is_admin == true and @force?.scales.size == 0 {
    <p class="alert warning">
      <span>
        "To get the force started, "
        <a href="/compensation/new">"set its compensation"</a>
        " and "
        <a href="/people">"invite its planners"</a> "."
      </span>
    </p>
  }
}

view OfficerDays(id: Text) at "/officers/{id}" in Shell {
  live statement = await Server.officers.statement(id)

  <title>{@statement.officer}</title>
  <header><h1>{@statement.officer}</h1></header>
  <StatementBody statement={@statement} if_empty="They haven't claimed any days."/>
}

view StatementBody(statement: Statement, if_empty: Str) {
  <Figures totals={statement.totals}/>
  if statement.claims.is_empty() { <p class="empty">{if_empty}</p> }
  <Group
    title="Needs an answer"
    claims={statement.claims.filter(it => it.status is :returned | :to_confirm)}
  />
  <Group
    title="Open"
    claims={statement.claims.filter(it => it.status is :to_decide | :needs_day | :booked)}
  />
  <Group
    title="Settled"
    claims={statement.claims.reversed().filter(it => it.status is :taken or it.status.is_void())}
  />
}

view Figures(totals: Totals) {
  <dl class="stats">
    <div><dt>"Days owed"</dt><dd>"{totals.days_owed}"</dd></div>
    <div><dt>"Extra hours earned"</dt><dd>{scale.figure(totals.hours)}</dd></div>
    <div>
      <dt>"Longest wait"</dt>
      <dd>
        if totals.longest_wait is some(wait) { {days.count(wait)} } else { "None" }
      </dd>
    </div>
    <div>
      <dt>"Next replacement"</dt>
      <dd>
        if totals.next_day_off is some(day) { {days.short(day)} } else { "None" }
      </dd>
    </div>
  </dl>
}

view Group(title: Str, claims: [Claim]) {
  if not claims.is_empty() {
    <section class="stack" aria-label={title}>
      <h2>{title}</h2>
      for shown in claims { <ClaimCard shown={shown}/> }
    </section>
  }
}

view ClaimCard(shown: Claim) {
  <article class="card claim-card">
    <div class="summary">
      <h3><a href="/claims/{shown.id}">{days.long(shown.original_day)}</a></h3>
      <StatusBadge status={shown.status}/>
      if not shown.canceled.is_empty() {
        verb = if shown.is_owed { "Waiting" } else { "Waited" }
        <p class="muted">
          "{verb} {days.count(shown.days_waited)} · {scale.with_unit(shown.hours)} earned"
        </p>
      }
      if shown.returned_because is some(why) { <q>{why}</q> }
      if shown.rejected_because is some(why) { <p>"The report was rejected: {why}"</p> }
      if shown.put_right is some(what) { <p>{what}</p> }
    </div>
    if not shown.status.is_void() { <Chain shown={shown}/> }
    <Icon name={icons.chevron_right} class="muted wide-only"/>
  </article>
}
