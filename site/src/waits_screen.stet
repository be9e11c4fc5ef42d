// The officers who have waited longest.
import fields
import extra/data_table { column, DataTable }
import ../../share/days
import ../../src/waits { Wait }
import ./layout { Shell }
import ./worded { worded_column }

data WordedWait { values: Wait, days_waited: Text, since: Text, replacement: Text }

WordedWait is fields.Fields

fn in_words(wait: Wait) -> WordedWait {
  WordedWait {
    values: wait,
    days_waited: days.count(wait.days_waited),
    since: days.long(wait.since),
    replacement: wait.replacement.map(days.long) else "None yet",
  }
}

view WaitsScreen() at "/waits" in Shell {
  live ranking = await Server.waits.longest()
  live longest = @ranking.first()?.days_waited else 0
  live columns = [
    column("values.officer", "Officer", also_shows: ["values.place"]),
    worded_column("days_waited", "Waited"),
    worded_column("since", "Original day"),
    worded_column("replacement", "Its replacement"),
    column("values.days_owed", "Days owed"),
  ]
  live rows = @ranking.map(in_words)
  live table =
    data_table.table(@rows, row => row.values.officer_id, @columns, default_sort: "values.since")

  <title>"Longest waits"</title>
  <header>
    <hgroup>
      <h1>"Longest waits"</h1>
      <p>
        "Each wait runs from the oldest day that an officer is still owed. Moving it doesn't restart the clock."
      </p>
    </hgroup>
  </header>
  <dl class="stats">
    <div><dt>"Officers waiting"</dt><dd>"{@ranking.size}"</dd></div>
    <div><dt>"Days owed"</dt><dd>"{@ranking.sum(wait => wait.days_owed)}"</dd></div>
    <div><dt>"With no replacement"</dt><dd>"{@ranking.sum(wait => wait.days_unbooked)}"</dd></div>
    <div><dt>"Longest wait"</dt><dd>{days.count(@longest)}</dd></div>
  </dl>
  <DataTable table={@table} label="Longest waits" empty="Nobody is owed a day.">
    view cell(row, field) {
      wait = row.values
      match field {
        "values.officer" => {
          <span class="place">"{wait.place}"</span>
          " "
          <a class="row-link" href="/officers/{wait.officer_id}">{wait.officer}</a>
        }
        "values.days_waited" => <WaitBar row={row} longest={@longest}/>
        "values.since" => "{row.since}"
        "values.replacement" => if wait.replacement is none {
          <span class="badge warning">{row.replacement}</span>
        } else {
          {row.replacement}
        }
        else => "{@table.cell_text(row, field)}"
      }
    }
  </DataTable>
}

view WaitBar(row: WordedWait, longest: Int) {
  <span class="wait">
    <span class="track">
      <span class="bar" style.width="{row.values.days_waited * 100 / max(1, longest)}%"></span>
    </span>
    <strong class="number">{row.days_waited}</strong>
  </span>
}
