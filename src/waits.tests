import test_tabs { css }
import server/scenarios
import ./dates { february, march }
import ./desk { table_rows }
import ./force { accept, assign, cancel, Force, owed, report, seen, set_up }
import ./main { play }
import ./reporting

with scenarios, test_tabs

test "a wait runs from the oldest day that's still owed, and equal waits share a place" {
  play(() => {
    Force { admin, pat, quinn, ann, bo } = set_up()

    // Ann's oldest days don't count, since one has been taken and one hasn't been accepted.
    taken = owed(ann, pat, february(1))
    assign(pat, taken, march(1))
    ann.send(Server.reporting.confirm_taken(seen(ann, taken)))
    _ = report(ann, february(2), february(2))
    _ = owed(ann, pat, february(19))
    _ = owed(quinn, pat, february(19))

    // Bo's oldest is claimed last, and has just been moved.
    _ = owed(bo, pat, february(27))
    moved = owed(bo, pat, february(9))
    assign(pat, moved, march(5))
    cancel(pat, moved)
    assign(pat, moved, march(9))
    accept(pat, report(admin, march(20), march(1)))

    tab = pat.open_tab("/waits")
    expect tab.texts(css(".stats dd")) == ["4", "5", "4", "20 days"]
    expect table_rows(tab) == [
      "1 Bo | 20 days | Tue 9 Feb 2027 | Tue 9 Mar 2027 | 2",
      "2 Ann | 10 days | Fri 19 Feb 2027 | None yet | 1",
      "2 Quinn | 10 days | Fri 19 Feb 2027 | None yet | 1",
      "4 Admin | 0 days | Sat 20 Mar 2027 | None yet | 1",
    ]
    expect tab.attribute(test_tabs.in_row("Ann", css(".bar")), "style") == "width: 50%;"
    tab.click("Bo")
    expect tab.texts(css("h3")) == ["Tue 9 Feb 2027", "Sat 27 Feb 2027"]
  })
}

test "a replacement that's reported as canceled is still owed, and counts as having none" {
  play(() => {
    Force { pat, ann, .. } = set_up()
    assign(pat, owed(ann, pat, february(19)), march(9))
    _ = report(ann, march(9), march(1))
    expect pat.open_tab("/waits").texts(css(".stats dd")) == ["1", "1", "1", "10 days"]
  })
}

test "the list starts empty, and is only for planners" {
  play(() => {
    Force { pat, ann, .. } = set_up()
    expect pat.open_tab("/waits").is_visible("Nobody is owed a day.")
    expect ann.send(Server.waits.longest()) fails e and e.kind is :forbidden
  })
}
