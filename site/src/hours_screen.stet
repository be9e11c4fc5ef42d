// Each officer's extra hours in a month, with a spreadsheet for payroll.
import browser
import csv
import fields
import icons { Icon }
import router
import time { YearMonth }
import extra/data_table { column, DataTable }
import ../../share/days
import ../../share/scale
import ../../src/hours { Line }
import ./layout { Shell }
import ./months { MonthStepper }
import ./worded { worded_column }

view HoursScreen(month: YearMonth? = none) at "/hours" in Shell {
  live payroll = await Server.hours.payroll(month)
  live columns = [
    column("officer", "Officer"),
    column("email", "Email"),
    column("cancellations", "Cancellations"),
    column("hours", "Extra hours"),
  ]
  live table =
    data_table.table(@payroll.earners, it => it.officer_id, @columns, default_sort: "-hours")

  <title>"Extra hours"</title>
  <header>
    <hgroup>
      <h1>"Extra hours"</h1>
      <p>
        "Hours count in the month that they were accepted, corrected or reversed, so a month that has ended never changes."
      </p>
    </hgroup>
    <MonthStepper month={@payroll.month} on.change={router.replace("/hours?month={value}")}/>
  </header>
  <dl class="stats">
    <div><dt>"Extra hours"</dt><dd>{scale.figure(@payroll.earners.sum(it => it.hours))}</dd></div>
    <div><dt>"Cancellations"</dt><dd>"{@payroll.earners.sum(it => it.cancellations)}"</dd></div>
    <div><dt>"Officers"</dt><dd>"{@payroll.earners.size}"</dd></div>
  </dl>
  <DataTable
    table={@table}
    label="Extra hours"
    empty="No cancellations were accepted in this month."
  >
    view cell(earner, field) {
      match field {
        "officer" => <a class="row-link" href="/officers/{earner.officer_id}">{earner.officer}</a>
        "hours" => "{scale.figure(earner.hours)}"
        else => "{@table.cell_text(earner, field)}"
      }
    }
    view buttons() {
      <button
        disabled={@payroll.lines.is_empty()}
        on.click={Files.download(File([sheet(@payroll.lines)], "extra-hours-{@payroll.month}.csv"))}
      >
        <Icon name={icons.download}/>
        "Download for payroll"
      </button>
    }
  </DataTable>
  if @payroll.lines.any(it => it.kind is not :cancellation) {
    <section aria-label="Corrections and reversals">
      <h2>"Corrections and reversals"</h2>
      <Differences lines={@payroll.lines.filter(it => it.kind is not :cancellation)}/>
    </section>
  }
}

data WordedLine { id: Text, values: Line, kind: Text, day: Text, accepted_on: Text }

WordedLine is fields.Fields

fn in_words(lines: [Line]) -> List<WordedLine> {
  List.filled_by(lines.size, at => WordedLine {
    id: "{at}",
    values: lines[at],
    kind: lines[at].kind.label,
    day: days.long(lines[at].day),
    accepted_on: days.long(lines[at].accepted_on),
  })
}

view Differences(lines: List<Line>) {
  live columns = [
    column("values.officer", "Officer"),
    column("kind", "Kind"),
    worded_column("day", "Canceled day"),
    worded_column("accepted_on", "Made on"),
    column("values.hours", "Extra hours"),
    column("values.reason", "Reason", cell_class: "reason"),
  ]
  live rows = in_words(lines)
  live table = data_table.table(@rows, row => row.id, @columns)

  <DataTable table={@table} label="Corrections and reversals">
    view cell(row, field) {
      match field {
        "values.officer" => <a class="row-link" href="/claims/{row.values.claim_id}">
          {row.values.officer}
        </a>
        "values.day" => "{row.day}"
        "values.accepted_on" => "{row.accepted_on}"
        "values.hours" => "{scale.figure(row.values.hours)}"
        else => "{@table.cell_text(row, field)}"
      }
    }
  </DataTable>
}

fn sheet(lines: [Line]) -> Text {
  // A spreadsheet reads the columns between the name and the reason as dates and numbers.
  var writer = csv.Writer.for_people(',', [
    :words, :general, :general, :general, :general, :general, :general, :general, :general, :words,
  ])
  writer.write_row([
    "Officer", "Original day", "Canceled day", "Announced on", "Days of notice", "Accepted on",
    "Extra hours", "Email", "Kind", "Reason",
  ])
  for line in lines {
    writer.write_row([
      line.officer,
      "{line.original_day}",
      "{line.day}",
      "{line.announced_on}",
      "{line.notice}",
      "{line.accepted_on}",
      scale.figure(line.hours),
      line.email,
      line.kind.label,
      line.reason,
    ])
  }

  // Without this mark, Excel garbles names that have accents.
  "\u{feff}{writer.take_text()}"
}
