// The search box of each table.
import test_tabs { BrowserTab, css }
import time { Date }
import server/scenarios { move_clock, wait }
import ./dates { march }
import ./force { Force, owed, report, set_up }
import ./main { play }

with scenarios, test_tabs

fn first_cells(tab: BrowserTab) -> List<Text> { tab.texts(css("tbody td:first-child")) }

fn search(tab: BrowserTab, words: Str) -> List<Text> {
  tab.type(css("input[type=search]"), words)
  wait(1s)
  first_cells(tab)
}

test "a search finds a date, a length of time or a role as the table writes it" {
  play(() => {
    Force { pat, quinn, ann, bo, .. } = set_up()
    move_clock(24h * 14)
    _ = report(bo, march(10), march(8))
    _ = report(ann, march(20), march(15))
    _ = report(pat, march(21), march(15))
    _ = owed(quinn, pat, Date.of(2026, 11, 14) else never)
    _ = owed(ann, pat, march(1))

    tab = pat.open_tab("/desk")
    expect search(tab, "") == ["Bo", "Ann", "Pat Yours"]
    expect search(tab, "2027-03-10") == ["Bo"]
    expect search(tab, "Sat") == ["Ann"]
    expect search(tab, "Sat 20 Mar 2027") == ["Ann"]
    expect search(tab, "8 hours") == ["Bo"]
    tab.visit("/waits")
    expect search(tab, "Sat 14 Nov") == ["1 Quinn"]
    tab.visit("/people")
    expect search(tab, "Duty planner") == ["Pat", "Quinn"]
  })
}
