import test_tabs { css }
import server/scenarios { move_clock }
import ./dates { february, march }
import ./force { assign, cancel, confirm_taken, Force, look, owed, report, set_up, withdraw }
import ./main { play }

with scenarios, test_tabs

test "an officer with no claims is owed nothing" {
  play(() => {
    tab = set_up().ann.open_tab("/")
    expect tab.texts(css(".stats dd")) == ["0", "0", "None", "None"]
    expect tab.has_text(css("main"), "You haven't claimed any days.")
  })
}

test "the figures count a day once, however often it has moved, and only while it's owed" {
  play(() => {
    Force { pat, ann, bo, .. } = set_up()
    (moved, taken) = (owed(ann, pat, february(10)), owed(ann, pat, february(1)))
    for day in [8, 3] {
      assign(pat, moved, march(day))
      cancel(pat, moved)
    }

    assign(pat, moved, march(20))
    assign(pat, taken, march(1))
    confirm_taken(ann, taken)
    assign(pat, owed(ann, pat, february(15)), march(2))
    assign(pat, owed(ann, pat, february(16)), march(12))
    _ = report(ann, february(2), february(2))
    withdraw(ann, report(ann, february(3), february(3)))
    _ = owed(bo, pat, february(4))
    move_clock(48h)

    // Four original days earned 8 hours each, and the two replacements 4.5 and 8.
    for tab in [ann.open_tab("/"), pat.open_tab("/officers/{look(pat, moved).officer_id}")] {
      expect tab.texts(css(".stats dd")) == ["3", "44.5", "21 days", "Fri 12 Mar"]
      expect tab.texts(css("[aria-label='Needs an answer'] h3")) == ["Mon 15 Feb 2027"]
      expect tab.texts(css("[aria-label=Open] h3"))
        == ["Tue 2 Feb 2027", "Wed 10 Feb 2027", "Tue 16 Feb 2027"]
      expect tab.texts(css("[aria-label=Settled] .badge")) == ["Withdrawn", "Taken"]
      expect tab.is_visible("Waiting 21 days · 20.5 hours earned")
      expect tab.is_visible("Waited 28 days · 8 hours earned")
      expect tab.texts(css("[aria-label=Open] article:nth-of-type(2) time"))
        == ["Wed 10 Feb 2027", "Mon 8 Mar 2027", "Wed 3 Mar 2027", "Sat 20 Mar 2027"]
      expect tab.texts(css("[aria-label=Open] article:nth-of-type(2) small")) == [
        "0 days' notice", "+8 hours", "7 days' notice", "+4.5 hours", "2 days' notice", "+8 hours",
      ]
    }
  })
}

test "an officer can't open a colleague's days" {
  play(() => {
    Force { pat, ann, bo, .. } = set_up()
    ann_id = look(pat, owed(ann, pat, february(10))).officer_id
    expect bo.open_tab("/officers/{ann_id}").is_visible("There's no such officer.")
  })
}
