// The planners' desk, with a tray for each thing that a claim can be waiting for.
import fields
import extra/data_table { Column, column, DataTable }
import widgets/tabs
import ../../share/days
import ../../share/scale
import ../../share/status { Status }
import ../../src/compensation
import ../../src/desk { DeskRow }
import ./layout { Shell }
import ./worded { worded_column }

table Tray | status: Status | label: Str   | if_empty: Str {
  decide   | :to_decide     | "To decide"  | "No reports are waiting for a decision."
  assign   | :needs_day     | "To assign"  | "Nobody is waiting for a replacement day."
  confirm  | :to_confirm    | "To confirm" | "No replacement day has passed unconfirmed."
  booked   | :booked        | "Booked"     | "No replacement days are coming up."
  returned | :returned      | "Returned"   | "No reports are back with their officers."
}

view DeskScreen(edit tray: Tray = :decide) at "/desk" in Shell {
  live rows = await Server.desk.rows()
  live force = await Server.compensation.current()

  <title>"Desk"</title>
  <header>
    <hgroup><h1>"Desk"</h1><p>"Every open claim, with the oldest original day first."</p></hgroup>
  </header>
  if @force.scales.is_empty() {
    <p class="alert warning">
      <span>
        "Claims can't be accepted until an admin sets "
        <a href="/compensation">"the compensation"</a> "."
      </span>
    </p>
  }
  <tabs.Tabs
    id="trays"
    aria-label="Trays"
    items={Tray.all}
    selected={@tray}
    on.select={@tray = value}
  >
    view label(item) {
      "{item.label} "
      <span class="badge">"{@rows.count(row => row.status == item.status)}"</span>
    }
  </tabs.Tabs>
  <tabs.Panel id="trays">
    <TrayTable
      key={@tray.name}
      tray={@tray}
      rows={@rows.filter(row => row.status == @tray.status)}
    />
  </tabs.Panel>
}

data WordedRow {
  values: DeskRow,
  badge: Text?,
  original_day: Text,
  day: Text,
  notice: Text,
  hours_at_stake: Text,
  days_waited: Text,
}

WordedRow is fields.Fields

fn in_words(row: DeskRow) -> WordedRow {
  WordedRow {
    values: row,
    badge: if row.is_own { "Yours" } else { none },
    original_day: days.long(row.original_day),
    day: row.day.map(days.long) else "",
    notice: row.notice.map(days.count) else "",
    hours_at_stake: row.hours_at_stake.map(scale.with_unit) else "",
    days_waited: days.count(row.days_waited),
  }
}

view TrayTable(tray: Tray, rows: List<DeskRow>) {
  live columns = columns_for(tray)
  live worded_rows = rows.map(in_words)
  live table = data_table.table(
    @worded_rows,
    row => row.values.id,
    @columns,
    default_sort: "values.original_day",
  )

  <DataTable table={@table} label={tray.label} empty={tray.if_empty}>
    view cell(row, field) {
      match field {
        "values.officer" => {
          <a class="row-link" href="/claims/{row.values.id}">{row.values.officer}</a>
          if row.badge is some(badge) { " " <span class="badge">{badge}</span> }
        }
        "values.original_day" => "{row.original_day}"
        "values.day" => "{row.day}"
        "values.notice" => "{row.notice}"
        "values.hours_at_stake" => "{row.hours_at_stake}"
        "values.days_waited" => "{row.days_waited}"
        else => "{@table.cell_text(row, field)}"
      }
    }
  </DataTable>
}

fn columns_for(tray: Tray) -> List<Column> {
  officer = column("values.officer", "Officer", also_shows: ["badge"])
  times_canceled = column("values.times_canceled", "Times canceled")
  middle: List<Column> = match tray {
    :decide | :returned => [
      worded_column("day", "Reported day"),
      worded_column("notice", "Notice"),
      worded_column("hours_at_stake", "Would earn"),
    ]
    :assign => [times_canceled]
    :confirm | :booked => [worded_column("day", "Replacement"), times_canceled]
  }

  [officer, worded_column("original_day", "Original day")]
    + middle
    + [worded_column("days_waited", "Waited")]
}
