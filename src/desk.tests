import test_tabs { BrowserTab, css }
import server/scenarios { move_clock }
import ./dates { february, march }
import ./force { assign, confirm_taken, Force, owed, report, send_back, set_up, withdraw }
import ./main { play }
import ./screens { table_rows }

with scenarios, test_tabs

fn tray(tab: BrowserTab, label: Str) -> List<Text> {
  tab.click(label)
  table_rows(tab)
}

test "each open claim is in one tray, oldest first, and a settled one is in none" {
  play(() => {
    Force { pat, ann, bo, .. } = set_up()
    _ = report(pat, march(6), march(1))
    assign(pat, owed(bo, pat, february(2)), march(4))
    _ = report(bo, march(4), march(1))
    _ = owed(ann, pat, february(10))
    assign(pat, owed(ann, pat, february(11)), march(2))
    assign(pat, owed(bo, pat, february(12)), march(3))
    send_back(pat, report(ann, march(30), march(1)), "Why?")
    withdraw(ann, report(ann, march(31), march(1)))
    taken = owed(bo, pat, february(13))
    assign(pat, taken, march(1))
    confirm_taken(bo, taken)
    move_clock(48h)

    tab = pat.open_tab("/desk")
    expect tab.texts(css("nav .badge")) == ["2"]
    expect tray(tab, "To decide 2") == [
      "Bo | Tue 2 Feb 2027 | Thu 4 Mar 2027 | 3 days | 8 hours | 29 days",
      "Pat Yours | Sat 6 Mar 2027 | Sat 6 Mar 2027 | 5 days | 4.5 hours | 0 days",
    ]
    expect tray(tab, "To assign 1") == ["Ann | Wed 10 Feb 2027 | 1 | 21 days"]
    expect tray(tab, "To confirm 1") == ["Ann | Thu 11 Feb 2027 | Tue 2 Mar 2027 | 1 | 20 days"]
    expect tray(tab, "Booked 1") == ["Bo | Fri 12 Feb 2027 | Wed 3 Mar 2027 | 1 | 19 days"]
    expect tray(tab, "Returned 1")
      == ["Ann | Tue 30 Mar 2027 | Tue 30 Mar 2027 | 29 days | 0 hours | 0 days"]
    tab.click("Ann")
    expect tab.is_visible("Rest day of Tue 30 Mar 2027")
  })
}

test "the desk starts empty, and is only for planners" {
  play(() => {
    Force { pat, ann, .. } = set_up()
    expect pat.open_tab("/desk").is_visible("No reports are waiting for a decision.")
    expect ann.send(Server.desk.rows()) fails e and e.kind is :forbidden
    expect not ann.open_tab("/").is_visible("Desk")
  })
}
