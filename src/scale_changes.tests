// What a new scale replaces, and what it leaves alone.
import test_tabs { BrowserTab, css }
import server/scenarios { move_clock }
import ./compensation { publish_scale }
import ./dates { march }
import ./force { accept, Force, look, report, set_up }
import ./main { play }

with scenarios, test_tabs

fn hours_in_form(tab: BrowserTab) -> List<Text> {
  [1, 2, 3].map(band => tab.value("Hours in band {band}"))
}

test "changing today's scale leaves a planned one for its date" {
  play(() => {
    Force { admin, pat, ann, .. } = set_up()
    publish_scale(admin, march(31), [(0, 12), (5, 6), (15, 2)])
    move_clock(48h)
    tab = admin.open_tab("/compensation/new")
    expect hours_in_form(tab) == ["8.00", "4.50", "0.00"]
    expect tab.value("For cancellations announced from") == "2027-03-03"
    tab.type("Hours in band 2", "5")
    tab.click("Publish")
    expect tab.texts(css("h2")) == [
      "Announced from Wed 31 Mar 2027",
      "Announced from Wed 3 Mar 2027, and before Wed 31 Mar 2027",
      "Announced before Wed 3 Mar 2027",
    ]

    var ids: List<Text> =
      [(12, 2), (13, 3), (5, 3)].map(it => report(ann, march(it.0), march(it.1)))
    for id in ids { accept(pat, id) }
    move_clock(24h * 28)
    ids.push(report(ann, march(31).plus_days(10) else never, march(31)))
    accept(pat, ids[3])
    expect ids.map(id => "{look(ann, id).hours}") == ["4.50", "5.00", "8.00", "6.00"]
  })
}
