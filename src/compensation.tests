import calls { ExportCall }
import test_tabs { css }
import server/scenarios { TestClient }
import ./account { signed_in }
import ./dates { february, march }
import ./main { play }
import ./people { invited }

// The scale that most tests use. Under 5 days' notice earns 8 hours, and under 15 earns 4.5. Here
// and below, a band is its least notice and its hours.
pub const usual_bands: List<(NoticeDays, Award)> = [(0, 8), (5, 4.5), (15, 0)]

// The call that the admin's form would make now.
pub fn publishing(
  admin: TestClient,
  covers: Coverage,
  bands: [(NoticeDays, Award)],
) -> ExportCall<Proposal> {
  rows = bands.map(((least_notice, hours)) => Row { id: least_notice, least_notice, hours })
  (force, form) =
    (admin.send(Server.compensation.current()), admin.send(Server.compensation.proposal()))
  Server.compensation.publish(
    Seen.of(scale.planned(force.scales, force.today)),
    Edit.of(form, Proposal { ..form, covers, rows }),
  )
}

pub fn publish_scale(admin: TestClient, starts_on: Date, bands: [(NoticeDays, Award)]) {
  _ = admin.send(publishing(admin, :announced_from(starts_on), bands))
}

test "a new scale replaces one on its date, and keeps earlier and planned ones" with scenarios {
  play(() => {
    admin = signed_in("admin")
    expect admin.send(Server.compensation.current()).scales.is_empty()
    publish_scale(admin, march(1), [(7, 2), (0, 6)])
    publish_scale(admin, march(10), [(0, 7)])
    publish_scale(admin, march(20), [(0, 8)])
    publish_scale(admin, march(10), [(0, 9)])
    scales = admin.send(Server.compensation.current()).scales
    expect scales.map(it => (it.starts_on, scale.figure(it.hours_for(6))))
      == [(none, "6"), (march(10), "9"), (march(20), "8")]
  })
}

test "the form's date is one that leaves the past, and any planned change, alone" with scenarios {
  play(() => {
    admin = signed_in("admin")
    publish_scale(admin, february(1), [(0, 6)])
    expect admin.send(Server.compensation.proposal()).covers == :announced_from(march(1))
    publish_scale(admin, march(20), [(0, 7)])
    expect admin.send(Server.compensation.proposal()).covers == :announced_from(march(1))
  })
}

test "a scale has to say what each notice earns, and say it once" with scenarios {
  play(() => {
    admin = signed_in("admin")
    expect publish_scale(admin, march(1), []) fails e and e.message.contains("start at 0 days")
    expect publish_scale(admin, march(1), [(1, 8)]) fails e
      and e.message.contains("start at 0 days")
    expect publish_scale(admin, march(1), [(0, 8), (5, 4), (5, 2)]) fails e
      and e.message.contains("same number of days")
  })
}

test "a scale has up to 12 bands, and a plausible date" with scenarios {
  play(() => {
    admin = signed_in("admin")
    var bands = List<(NoticeDays, Award)>()
    for notice in 0..13 { bands.push((notice, 100)) }
    expect publish_scale(admin, march(1), bands) fails e and e.message.contains("up to 12 bands")
    publish_scale(admin, march(1), bands[..12])
    expect publish_scale(admin, Date.of(2007, 3, 1) else never, [(0, 8)]) fails e
      and e.message.contains("over ten years ago")
  })
}

test "only an admin sets the scale, and not over one that they haven't seen" with scenarios {
  play(() => {
    (admin, (pat, _)) = (signed_in("admin"), invited("pat", :planner))
    request = publishing(admin, :announced_from(march(2)), [(0, 8)])
    expect pat.send(request) fails e and e.kind is :forbidden
    publish_scale(admin, march(1), [(0, 6)])
    expect admin.send(request) fails e and e.code == "changed_elsewhere"
  })
}

test "an admin publishes scales, and an officer reads them" with scenarios, test_tabs {
  play(() => {
    (office, ann) = (signed_in("admin").open_tab("/compensation"), invited("ann").0)
    expect office.has_text(css("main"), "No scale has been set.")
    office.click("Set a new scale")
    office.click("Publish")
    expect office.texts(css("h2")) == ["For every cancellation"]

    office.click("Set a new scale")
    office.click("Remove band 2")
    office.click("Add a band")
    office.type("Days of notice in band 3", "1")
    office.type("Hours in band 3", "500")
    office.type("For cancellations announced from", "2027-04-01")
    office.click("Publish")
    expect office.is_visible("Enter from 0 to 100 hours.")
    office.type("Hours in band 3", "2.5")
    office.click("Publish")

    tab = ann.open_tab("/compensation")
    expect tab.texts(css("h2"))
      == ["Announced from Thu 1 Apr 2027", "Announced before Thu 1 Apr 2027"]
    expect tab.texts(css("article:has(.badge) h2")) == ["Announced before Thu 1 Apr 2027"]
    expect tab.texts(css(".bands li > :first-child")) == [
      "0 days' notice", "1 to 14 days' notice", "15 days' notice or more",
      "0 to 4 days' notice", "5 to 14 days' notice", "15 days' notice or more",
    ]
    expect tab.texts(css(".bands strong"))
      == ["8 hours", "2.5 hours", "0 hours", "8 hours", "4 hours", "0 hours"]
    expect tab.attribute(css("article:has(.badge) li:nth-child(2) .bar"), "style") == "width: 50%;"
    expect not tab.is_visible("Set a new scale")
  })
}

test "a new server tells its admin where to start, until there's a scale"
    with scenarios, test_tabs {
  play(() => {
    tab = signed_in("admin").open_tab("/")
    tab.click("set its compensation")
    tab.click("Publish")
    tab.click("My days")
    expect not tab.has_text(css("main"), "To get the force started")
  })
}

test "the date that an earlier release gave the first scale means nothing" {
  (eight, two): (List<Band>, List<Band>) =
    ([Band { least_notice: 0, hours: 8 }], [Band { least_notice: 0, hours: 2 }])
  saved = [Scale { starts_on: march(each(1, 3, 20)), bands: eight }]
  day = each(february(1), march(3), march(20))
  expect with_scale_from(saved, day, two, today: march(3))
    == [Scale { starts_on: none, bands: eight }, Scale { starts_on: day, bands: two }]
  expect with_first_scale(saved, two, today: march(3)) == [Scale { starts_on: none, bands: two }]
}
