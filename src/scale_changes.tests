// What a new scale replaces, and what it leaves alone.
import random
import tasks
import test_tabs { BrowserTab, css }
import server/scenarios { move_clock }
import ../share/days
import ../share/scale { Hours }
import ./account { signed_in }
import ./compensation { Coverage, publish_scale, publishing }
import ./dates { february, january, march }
import ./force { accept, Force, look, report, set_up }
import ./main { play }
import ./officers
import ./people { invited }

with scenarios, test_tabs

fn hours_in_form(tab: BrowserTab) -> List<Text> {
  [1, 2, 3].map(band => tab.value("Hours in band {band}"))
}

test "changing today's scale leaves a planned one for its date" {
  play(() => {
    Force { admin, pat, ann, .. } = set_up()
    tab = admin.open_tab("/compensation/new")
    for i, hours in ["12", "6", "2"] { tab.type("Hours in band {i + 1}", hours) }
    tab.type("For cancellations announced from", "2027-03-31")
    tab.click("Publish")
    move_clock(48h)
    tab.click("Set a new scale")
    expect hours_in_form(tab) == ["8.00", "4.50", "0.00"]
    expect tab.value("For cancellations announced from") == "2027-03-03"
    tab.type("Hours in band 2", "5")
    tab.click("Publish")
    expect tab.texts(css("h2")) == [
      "Announced from Wed 31 Mar 2027",
      "Announced from Wed 3 Mar 2027, and before Wed 31 Mar 2027",
      "Announced before Wed 3 Mar 2027",
    ]

    ids = [(12, 2), (13, 3), (5, 3)].map(it => report(ann, march(it.0), march(it.1)))
    for id in ids { accept(pat, id) }
    expect ids.map(id => "{look(ann, id).hours}") == ["4.50", "5.00", "8.00"]

    // By 31 March their sessions have ended.
    move_clock(24h * 28)
    later = report(signed_in("ann"), march(31).plus_days(10) else never, march(31))
    accept(signed_in("pat"), later)
    expect look(signed_in("ann"), later).hours == 6
  })
}

test "a backdated scale reaches back to its date, and no further" {
  play(() => {
    Force { admin, pat, ann, .. } = set_up()
    ids = [report(ann, january(10), january(9)), report(ann, february(6), february(5))]
    (day, second_earns) = each((february(1), "2.00"), (march(1), "8.00"))
    publish_scale(admin, day, [(0, 2)])
    for id in ids { accept(pat, id) }
    expect ids.map(id => "{look(ann, id).hours}") == ["8.00", second_earns]
    expect ann.open_tab("/compensation").texts(css("h2"))
      == ["Announced from {days.long(day)}", "Announced before {days.long(day)}"]
  })
}

test "a scale for every cancellation so far replaces all but the planned ones" {
  play(() => {
    Force { admin, pat, ann, .. } = set_up()
    publish_scale(admin, february(1), [(0, 2)])
    accept(pat, report(ann, january(10), january(9)))
    accept(pat, report(ann, february(6), february(5)))
    publish_scale(admin, march(31), [(0, 12)])

    tab = admin.open_tab("/compensation/new")
    tab.type("Hours in band 1", "6")
    tab.type("For cancellations announced from", "")
    tab.click("Publish")
    expect tab.count(css(".field-error")) == 1
    tab.click("For every cancellation so far")
    expect not tab.is_visible("For cancellations announced from")
    tab.click("Publish")
    expect tab.texts(css("h2"))
      == ["Announced from Wed 31 Mar 2027", "Announced before Wed 31 Mar 2027"]
    expect tab.texts(css(".bands strong")) == ["12 hours", "6 hours"]
    expect ann.send(Server.officers.mine()).totals.hours == 10

    id = report(ann, january(17), january(16))
    accept(pat, id)
    expect look(ann, id).hours == 6
  })
}

test "a scale that was planned for the wrong date is put right by replacing it on that date" {
  play(() => {
    admin = set_up().admin
    publish_scale(admin, march(20), [(0, 12)])
    publish_scale(admin, march(31), [(0, 12)])
    publish_scale(admin, march(20), [(0, 8), (5, 4.5), (15, 0)])
    expect admin.send(Server.compensation.current()).scales.size == 3

    // It's Monday 22 March.
    move_clock(24h * 21)
    (pat, ann) = (signed_in("pat"), signed_in("ann"))
    expect ann.open_tab("/compensation").texts(css("article:has(.badge) h2"))
      == ["Announced from Sat 20 Mar 2027, and before Wed 31 Mar 2027"]
    id = report(ann, march(23), march(22))
    accept(pat, id)
    expect look(ann, id).hours == 8
  })
}

test "a mistyped year is refused at its field" {
  play(() => {
    tab = set_up().admin.open_tab("/compensation/new")
    tab.type("For cancellations announced from", "2007-03-01")
    tab.click("Publish")
    expect tab.texts(css("div:has([type=date]) > .field-error"))
      == ["That's over ten years ago. Check the year."]
  })
}

test "an admin is warned once if another has published meanwhile, for whichever date" {
  play(() => {
    (tab, max) = (set_up().admin.open_tab("/compensation/new"), invited("Max", :admin).0)
    tab.type("Hours in band 2", "5")
    (day, is_hidden) = (each(february(1), march(31)), each(true, false))
    if is_hidden { tab.hide() }
    publish_scale(max, day, [(0, each(8, 12)), (5, 4.5), (15, 0)])
    if is_hidden { tab.show() } else { scenarios.wait(5s) }
    published = max.send(Server.compensation.current())
    tab.click("Publish")
    expect tab.has_text(css("form"), "changed since")
    expect max.send(Server.compensation.current()) == published
    tab.click("Publish")
    expect tab.texts(css("article:has(.badge) strong"))[1] == "5 hours"
  })
}

test "the form names a planned scale, and warns of one that's planned before any typing" {
  play(() => {
    (tab, max) = (set_up().admin.open_tab("/compensation/new"), invited("Max", :admin).0)
    publish_scale(max, march(31), [(0, 12)])
    scenarios.wait(5s)
    expect tab.texts(css("form .alert"))
      == ["A scale is planned from Wed 31 Mar 2027. It stays, unless you give that date."]
    tab.type("For cancellations announced from", "2027-03-31")
    tab.click("Publish")
    expect tab.has_text(css("form"), "changed since")
  })
}

test "a form from the day before doesn't replace a scale that came into force at midnight" {
  play(() => {
    admin = set_up().admin
    publish_scale(admin, march(2), [(0, 12)])
    request = publishing(admin, :announced_from(march(1)), [(0, 9)])
    move_clock(24h)
    expect admin.send(request) fails e and e.code == "changed_elsewhere"
  })
}

test "of two admins who publish at once, one is warned" {
  play(() => {
    admins = [set_up().admin, invited("Max", :admin).0]
    requests = [
      publishing(admins[0], :announced_from(march(each(1, 31))), [(0, 9)]),
      publishing(admins[1], :announced_from(march(each(1, 31))), [(0, 12)]),
    ]
    simulate(only: [], () => {
      replies = tasks.map_index(2, i => admins[i].post_call(requests[i]))
      expect replies.count(it => it.status() == 200) == 1
      expect replies.count(it => it.contains("changed_elsewhere")) == 1
    })
  })
}

type Seed = Int where 0 <= it < 32

// The model has the hours for an announcement on each day of March, and the days that start a
// scale. Each scale's hours are the number of its turn.
test "after any scales, each day's announcements earn what a plain calendar says" (seed: Seed) {
  set_time_limit(2m)
  play(() => {
    var rng = random.new(seed), rates = List.filled(32, 0), starts = Set<Int>()
    admin = signed_in("admin")
    publish_scale(admin, march(1 + rng.below(31)), [(0, 0)])
    for today in 1..=25 {
      day = if rng.below(5) == 0 { 0 } else { 1 + rng.below(31) }
      covers = if day == 0 { Coverage.all_so_far } else { :announced_from(march(day)) }
      _ = admin.send(publishing(admin, covers, [(0, Hours.units(today * 100))]))
      for later in day..=31 {
        if later > max(day, today) and starts.has(later) { break }
        rates[later] = today
        _ = starts.swap_remove(later)
      }

      if day > 0 { _ = starts.add(day) }
      scales = admin.send(Server.compensation.current()).scales
      expect scales.size == 1 + starts.size
      for announced in 0..=31 {
        earned = scale.earned(scales, if announced == 0 { january(1) } else { march(announced) }, 0)
        expect earned?.units == rates[announced] * 100
      }

      move_clock(24h)
    }
  })
}
