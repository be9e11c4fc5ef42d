// The officers who have waited longest.
import extra/data_table { column, DataTable }
import ../../share/days
import ../../src/waits
import ./layout { Shell }

view WaitsScreen() at "/waits" in Shell {
  live ranking = await Server.waits.longest()
  live longest = @ranking.first()?.days_waited else 0
  live columns = [
    column("officer", "Officer"),
    column("days_waited", "Waited", numeric: false),
    column("since", "Original day"),
    column("replacement", "Its replacement"),
    column("days_owed", "Days owed"),
  ]
  live table = data_table.table(@ranking, wait => wait.officer_id, @columns, default_sort: "since")

  <title>"Longest waits"</title>
  <header>
    <hgroup>
      <h1>"Longest waits"</h1>
      <p>
        "Each wait runs from the oldest day that an officer is still owed. Moving it doesn't restart the clock."
      </p>
    </hgroup>
  </header>
  <dl class="stats">
    <div><dt>"Officers waiting"</dt><dd>"{@ranking.size}"</dd></div>
    <div><dt>"Days owed"</dt><dd>"{@ranking.sum(wait => wait.days_owed)}"</dd></div>
    <div><dt>"With no replacement"</dt><dd>"{@ranking.sum(wait => wait.days_unbooked)}"</dd></div>
    <div><dt>"Longest wait"</dt><dd>{days.count(@longest)}</dd></div>
  </dl>
  <DataTable table={@table} label="Longest waits" empty="Nobody is owed a day.">
    view cell(wait, field) {
      match field {
        "officer" => {
          <span class="place">"{wait.place}"</span>
          " "
          <a class="row-link" href="/officers/{wait.officer_id}">{wait.officer}</a>
        }
        "days_waited" => <WaitBar waited={wait.days_waited} longest={@longest}/>
        "since" => "{days.long(wait.since)}"
        "replacement" => if wait.replacement is some(day) {
          {days.long(day)}
        } else {
          <span class="badge warning">"None yet"</span>
        }
        else => "{@table.cell_text(wait, field)}"
      }
    }
  </DataTable>
}

view WaitBar(waited: Int, longest: Int) {
  <span class="wait">
    <span class="track">
      <span class="bar" style.width="{waited * 100 / max(1, longest)}%"></span>
    </span>
    <strong class="number">{days.count(waited)}</strong>
  </span>
}
