// The search box of each table.
import test_tabs { BrowserTab, css }
import time { Date }
import server/scenarios { move_clock, wait }
import ./dates { february, march }
import ./force { Force, owed, report, set_up }
import ./layout { busy_force }
import ./main { play }
import ./people { id_of, invited }
import ./screens { table_rows }

with scenarios, test_tabs

fn first_cells(tab: BrowserTab) -> List<Text> { tab.texts(css("tbody td:first-child")) }

fn search(tab: BrowserTab, words: Str) -> List<Text> {
  tab.type(css("input[type=search]"), words)
  wait(1s)
  first_cells(tab)
}

test "a search finds a date, a length of time or a role as the table writes it" {
  play(() => {
    Force { pat, quinn, ann, bo, .. } = set_up()
    move_clock(24h * 14)
    _ = report(bo, march(10), march(8))
    _ = report(ann, march(20), march(15))
    _ = report(pat, march(21), march(15))
    _ = owed(quinn, pat, Date.of(2026, 11, 14) else never)
    _ = owed(ann, pat, march(1))

    tab = pat.open_tab("/desk")
    expect search(tab, "") == ["Bo", "Ann", "Pat Yours"]
    expect search(tab, "2027-03-10") == ["Bo"]
    expect search(tab, "Sat") == ["Ann"]
    expect search(tab, "Sat 20 Mar 2027") == ["Ann"]
    expect search(tab, "8 hours") == ["Bo"]
    tab.visit("/waits")
    expect search(tab, "Sat 14 Nov") == ["1 Quinn"]
    tab.visit("/people")
    expect search(tab, "Duty planner") == ["Pat", "Quinn"]
  })
}

// Searches for each cell's text, and returns those that lose their own row.
fn missed_cells(tab: BrowserTab) -> List<Text> {
  var missed = List<Text>()
  for row in table_rows(tab) {
    for cell in row.split_text(" | ") {
      if search(tab, cell).is_empty() or not table_rows(tab).has(row) { missed.push(cell) }
    }
  }

  expect search(tab, "xyzzy").is_empty()
  _ = search(tab, "")
  missed
}

test "every cell of every table is found by the words that it shows" {
  set_time_limit(5m)
  play(() => {
    planner = busy_force().planner
    _ = report(planner, march(9), march(1))
    _ = owed(invited("Cy").0, planner, march(3))
    planner.send(Server.people.invite("Di", "di@example.com", :officer))
    _ = planner.send(Server.people.set_disabled(id_of(planner, "cy"), true))

    // Going by the links and tabs covers a table that's added later too.
    tab = planner.open_tab("/")
    var missed = List<Text>(), tables = 0
    for link in 1..=tab.count(css("header nav a")) {
      tab.click(css("header nav a:nth-child({link})"))
      for tray in 1..=max(1, tab.count(css("[role=tab]"))) {
        if tray > 1 { tab.click(css("[role=tab]:nth-child({tray})")) }
        if tab.count(css("input[type=search]")) == 0 { continue }
        expect not first_cells(tab).is_empty()
        missed += missed_cells(tab)
        tables += 1
      }
    }

    expect tables == 8
    expect missed == []
  })
}

test "dates and numbers sort by value, and not by their words" {
  play(() => {
    Force { pat, quinn, ann, bo, .. } = set_up()

    // As words, "Wed 17" would come after "Tue 23", and "12 days" before "5 days".
    _ = owed(quinn, pat, february(17))
    _ = owed(ann, pat, february(24))
    _ = owed(bo, pat, february(23))
    tab = pat.open_tab(each("/desk?tray=assign", "/waits"))
    expect tab.texts(css("tbody a")) == ["Quinn", "Bo", "Ann"]
    tab.click("Waited")
    expect tab.texts(css("tbody a")) == ["Ann", "Bo", "Quinn"]
  })
}
