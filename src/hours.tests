import csv
import random
import test_tabs { BrowserTab, css }
import server/scenarios { move_clock, wait }
import ./account { signed_in }
import ./dates { february, march }
import ./force {
  accept, assign, cancel, correct_announcement, Force, owed, report, reverse, set_up,
}
import ./main { play, play_in }
import ./officers
import ./people { invited }
import ./screens { table_rows }

with scenarios, test_tabs

test "each cancellation is paid once, in the month that it was accepted" {
  play(() => {
    Force { pat, ann, bo, .. } = set_up()
    id = owed(ann, pat, february(20))
    assign(pat, id, march(10))
    cancel(pat, id)
    assign(pat, id, march(31))
    _ = report(ann, march(31), march(1))
    _ = owed(bo, pat, february(21))
    late = report(bo, march(2), march(1))
    move_clock(24h * 31)
    planner = signed_in("pat")
    accept(planner, late)
    accept(planner, id)

    tab = planner.open_tab("/hours")
    expect table_rows(tab) == ["Bo | bo@example.com | 1 | 8", "Ann | ann@example.com | 1 | 0"]
    tab.click("Previous month")
    expect tab.texts(css(".stats dd")) == ["20.5", "3", "2"]
    expect table_rows(tab) == ["Ann | ann@example.com | 2 | 12.5", "Bo | bo@example.com | 1 | 8"]
    tab.click("Download for payroll")
    file = copy tab.downloads()[0]
    expect file.name == "extra-hours-2027-03.csv"
    expect csv.rows(file.text(), ',')[1..].map(row => row.join(",")) == [
      "Ann,2027-02-20,2027-02-20,2027-02-20,0,2027-03-01,8,ann@example.com,Cancellation,",
      "Ann,2027-02-20,2027-03-10,2027-03-01,9,2027-03-01,4.5,ann@example.com,Cancellation,",
      "Bo,2027-02-21,2027-02-21,2027-02-21,0,2027-03-01,8,bo@example.com,Cancellation,",
    ]

    tab.click("Previous month")
    expect tab.is_visible("No cancellations were accepted in this month.")
    expect signed_in("ann").send(Server.hours.payroll(none)) fails e and e.kind is :forbidden
  })
}

test "payroll can tell apart two officers who have the same name" {
  play(() => {
    Force { pat, ann, .. } = set_up()
    _ = owed(ann, pat, february(20))
    _ = owed(invited("Ann", login: "ann.lee").0, pat, february(20))
    tab = pat.open_tab("/hours")
    tab.click("Download for payroll")
    lines = tab.downloads()[0].text().lines().map(it => Text(it))
    expect lines[1] != lines[2]
    expect table_rows(tab)[0] != table_rows(tab)[1]
  })
}

type Seed = Int where 0 <= it < 8

test "the file alone pays each officer what they've earned, whatever their names" (seed: Seed) {
  set_time_limit(2m)
  play(() => {
    var rng = random.new(seed)
    pat = set_up().pat
    names = ["Ann", "Pat", "O'Neil, Jo"]
    staff = [0, 1, 2, 3].map(i => invited(names[rng.below(names.size)], login: "pc{i}").0)
    for day in 15..27 {
      accept(pat, report(staff[rng.below(staff.size)], february(day), february(day - rng.below(9))))
    }

    tab = pat.open_tab("/hours")
    tab.click("Download for payroll")
    rows = csv.rows(tab.downloads()[0].text(), ',')
    hours_at = rows[0].find("Extra hours") else panic("the file has no hours")

    // An address belongs to just one account.
    for i, officer in staff {
      theirs = rows.filter(row => row.has("pc{i}@example.com"))
      paid = theirs.sum(row => Hours.read(row[hours_at]) else panic("that isn't a number"))
      expect paid == officer.send(Server.officers.mine()).totals.hours
    }
  })
}

test "the force's midnight ends a payroll month, and a day of notice" {
  // Ten hours behind, the scene starts at 23:00 on 28 February.
  play_in("HST10", () => {
    Force { pat, ann, .. } = set_up()
    (first, second) = (owed(ann, pat, february(20)), owed(ann, pat, february(21)))
    assign(pat, first, march(5))
    cancel(pat, first)
    assign(pat, second, march(6))
    move_clock(1h)
    cancel(pat, second)
    (ended, current) = (
      pat.send(Server.hours.payroll(february(1).year_month())),
      pat.send(Server.hours.payroll(none)),
    )
    expect ended.lines.map(it => it.notice) == [0, 0, 5]
    expect current.lines.map(it => (it.day, it.notice)) == [(march(6), 5)]
  })
}

// Returns the cells of each row in the screen's list of corrections and reversals.
fn differences(tab: BrowserTab) -> List<Text> {
  tab.texts(css("main section tbody td")).chunks(6).map(cells => cells.join(" | "))
}

test "a month nets its corrections and reversals, and lists them with links to their claims" {
  play(() => {
    Force { admin, pat, ann, bo, .. } = set_up()
    (anns, bos) = (owed(ann, pat, february(6)), owed(bo, pat, february(20)))
    reverse(admin, bos, "=1+1, said the sergeant")
    move_clock(24h)
    correct_announcement(admin, anns, february(6), february(1))

    tab = pat.open_tab("/hours")
    expect tab.texts(css(".stats dd")) == ["4.5", "2", "2"]
    rows = differences(tab)
    expect rows == [
      "Ann | Correction | Sat 6 Feb 2027 | Tue 2 Mar 2027 | -3.5 | Wrong date",
      "Bo | Reversal | Sat 20 Feb 2027 | Mon 1 Mar 2027 | -8 | =1+1, said the sergeant",
    ]

    // A negative number is left as it is, but a reason never runs as a formula.
    tab.click("Download for payroll")
    expect csv.rows(tab.downloads()[0].text(), ',').map(row => row[5..].join("|")) == [
      "Accepted on|Extra hours|Email|Kind|Reason",
      "2027-03-01|8|ann@example.com|Cancellation|",
      "2027-03-02|-3.5|ann@example.com|Correction|Wrong date",
      "2027-03-01|8|bo@example.com|Cancellation|",
      "2027-03-01|-8|bo@example.com|Reversal|'=1+1, said the sergeant",
    ]

    for row in rows {
      for cell in row.split_text(" | ") {
        tab.type(css("main section input[type=search]"), cell)
        wait(1s)
        expect differences(tab).has(row)
      }
    }

    expect differences(tab).size == 1
    tab.click(css("main section tbody a"))
    expect tab.address().ends_with("/claims/{bos}")
  })
}
