import test_tabs { BrowserTab, css }
import server/scenarios { anonymous, wait }
import ./compensation { publish_scale }
import ./dates { february, march }
import ./force { assign, Force, look, owed, set_up }
import ./main { play }
import ./officers

with scenarios, test_tabs

fn fill_in(tab: BrowserTab, day: Str, announced_on: Str) {
  tab.click("Report a canceled day")
  tab.type("Rest day that was canceled", day)
  tab.type("Announced on", announced_on)
}

test "an officer reports a canceled day, and only they have it" {
  play(() => {
    Force { ann, bo, .. } = set_up()
    tab = ann.open_tab("/")
    fill_in(tab, "2027-03-06", "2027-02-26")
    expect tab.is_visible("That's 8 days' notice, which earns 4.5 hours.")
    tab.click("Send to the planners")
    expect tab.texts(css("h3")) == ["Sat 6 Mar 2027"]
    expect bo.send(Server.officers.mine()).claims.is_empty()
    expect anonymous().send(Server.reporting.report(march(6), february(26), "")) fails e
      and e.kind is :signed_out
  })
}

test "the estimate goes by the scale on the day of the announcement" {
  play(() => {
    Force { admin, ann, .. } = set_up()
    publish_scale(admin, march(5), [(0, 50)])
    tab = ann.open_tab("/")
    fill_in(tab, "2027-03-06", "2027-03-01")
    expect tab.is_visible("That's 5 days' notice, which earns 4.5 hours.")
  })
}

test "a mistake is explained, and what was typed stays" {
  play(() => {
    tab = set_up().ann.open_tab("/")
    fill_in(tab, "2027-03-06", "2027-03-02")
    tab.click("Send to the planners")
    expect tab.is_visible("That's in the future. Give the day you were told.")
    expect tab.value("Rest day that was canceled") == "2027-03-06"
  })
}

test "the form says when a day is a replacement" {
  play(() => {
    Force { pat, ann, .. } = set_up()
    id = owed(ann, pat, february(20))
    assign(pat, id, march(10))
    tab = ann.open_tab("/")
    fill_in(tab, "2027-03-10", "2027-03-01")
    expect tab.has_text(css("form"), "This is your replacement for Sat 20 Feb 2027")
    tab.click("Send to the planners")
    expect look(ann, id).reported?.day == march(10)
  })
}

test "a day is reported once, whatever the network does" {
  play(() => {
    Force { ann, .. } = set_up()
    tab = ann.open_tab("/")
    fill_in(tab, "2027-03-06", "2027-02-26")
    tab.set_network(each(:lost_request(1), :lost_reply(1), :repeat(5s)))
    tab.click("Send to the planners")
    wait(45s)
    expect ann.send(Server.officers.mine()).claims.size == 1
    expect tab.texts(css("h3")) == ["Sat 6 Mar 2027"]
  })
}
