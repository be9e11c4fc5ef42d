// The planners' desk, with a tray for each thing that a claim can be waiting for.
import extra/data_table { Column, column, DataTable }
import widgets/tabs
import ../../share/days
import ../../share/scale
import ../../share/status { Status }
import ../../src/compensation
import ../../src/desk { DeskRow }
import ./layout { Shell }

table Tray | status: Status | label: Str   | if_empty: Str {
  decide   | :to_decide     | "To decide"  | "No reports are waiting for a decision."
  assign   | :needs_day     | "To assign"  | "Nobody is waiting for a replacement day."
  confirm  | :to_confirm    | "To confirm" | "No replacement day has passed unconfirmed."
  booked   | :booked        | "Booked"     | "No replacement days are coming up."
  returned | :returned      | "Returned"   | "No reports are back with their officers."
}

view DeskScreen(edit tray: Tray = :decide) at "/desk" in Shell {
  live rows = await Server.desk.rows()
  live force = await Server.compensation.current()

  <title>"Desk"</title>
  <header>
    <hgroup><h1>"Desk"</h1><p>"Every open claim, with the oldest original day first."</p></hgroup>
  </header>
  if @force.scales.is_empty() {
    <p class="alert warning">
      <span>
        "Claims can't be accepted until an admin sets "
        <a href="/compensation">"the compensation"</a> "."
      </span>
    </p>
  }
  <tabs.Tabs
    id="trays"
    aria-label="Trays"
    items={Tray.all}
    selected={@tray}
    on.select={@tray = value}
  >
    view label(item) {
      "{item.label} "
      <span class="badge">"{@rows.count(row => row.status == item.status)}"</span>
    }
  </tabs.Tabs>
  <tabs.Panel id="trays">
    <TrayTable
      key={@tray.name}
      tray={@tray}
      rows={@rows.filter(row => row.status == @tray.status)}
    />
  </tabs.Panel>
}

view TrayTable(tray: Tray, rows: List<DeskRow>) {
  live columns = columns_for(tray)
  live table = data_table.table(rows, row => row.id, @columns, default_sort: "original_day")

  <DataTable table={@table} label={tray.label} empty={tray.if_empty}>
    view cell(row, field) {
      match field {
        "officer" => {
          <a class="row-link" href="/claims/{row.id}">{row.officer}</a>
          if row.is_own { " " <span class="badge">"Yours"</span> }
        }
        "original_day" => "{days.long(row.original_day)}"
        "day" => if row.day is some(day) { {days.long(day)} }
        "notice" => if row.notice is some(notice) { {days.count(notice)} }
        "hours_at_stake" => if row.hours_at_stake is some(hours) { {scale.with_unit(hours)} }
        "days_waited" => "{days.count(row.days_waited)}"
        else => "{@table.cell_text(row, field)}"
      }
    }
  </DataTable>
}

fn columns_for(tray: Tray) -> List<Column> {
  times_canceled = column("times_canceled", "Times canceled")
  middle: List<Column> = match tray {
    :decide | :returned => [
      column("day", "Reported day"),
      column("notice", "Notice"),
      column("hours_at_stake", "Would earn"),
    ]
    :assign => [times_canceled]
    :confirm | :booked => [column("day", "Replacement"), times_canceled]
  }

  [column("officer", "Officer"), column("original_day", "Original day")]
    + middle
    + [column("days_waited", "Waited")]
}
