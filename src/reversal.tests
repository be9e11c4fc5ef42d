// An admin reverses a cancellation that never happened.
import tasks
import test_tabs { css }
import server/scenarios { becomes_true, move_clock }
import ./dates { february, march }
import ./force {
  assign, cancel, correct_announcement, Force, look, owed, report, reverse, reversing, seen, set_up,
  take_back,
}
import ./history
import ./hours
import ./main { play }
import ./mistakes
import ./people { invited }

with scenarios, test_tabs

test "a reversal takes off what the cancellation now earns, and books its day again" {
  play(() => {
    Force { admin, pat, ann, .. } = set_up()
    id = owed(ann, pat, february(6))
    assign(pat, id, march(10))
    move_clock(24h * 5)
    cancel(pat, id)
    assign(pat, id, march(12))
    correct_announcement(admin, id, march(10), march(2))

    // It's Monday 15 March, so both replacements have passed.
    move_clock(24h * 9)
    expect admin.send(Server.mistakes.reverse(seen(admin, id), february(6), "No.")) fails e
      and e.message.contains("Only the last")
    reverse(admin, id)
    shown = look(ann, id)
    expect shown.status is :to_confirm and shown.replacement == march(10)
    expect shown.is_owed and shown.hours == 8 and shown.days_waited == 37
    expect shown.put_right == "The cancellation of Wed 10 Mar 2027 was reversed: Wrong officer"
    expect ann.send(Server.history.of_claim(id))[0].changes == [
      "Announced: Tue 2 Mar 2027 → none",
      "Hours for this cancellation: 4.5 → 0",
      "Replacement: Fri 12 Mar 2027 → Wed 10 Mar 2027",
      "Extra hours on the claim: 12.5 → 8",
    ]
    expect pat.send(Server.hours.payroll(none)).lines.map(it => (it.notice, it.hours.units))
      == [(0, 800), (4, 800), (8, -350), (8, -450)]
    expect report(ann, march(12), march(7)) fails e
      and e.message
        == "Fri 12 Mar 2027 was a replacement for Sat 6 Feb 2027, and has been released by a reversal."
  })
}

test "a released date can be assigned again, and one that's booked again can be taken back in time" {
  play(() => {
    Force { admin, pat, ann, .. } = set_up()
    id = owed(ann, pat, february(6))
    assign(pat, id, march(10))
    cancel(pat, id)
    assign(pat, id, march(12))
    reverse(admin, id)
    take_back(pat, id, march(10))
    expect report(ann, march(10), march(1)) != id
    assign(pat, id, march(12))
  })
}

test "a reversed claim takes no further step" {
  play(() => {
    Force { admin, pat, ann, .. } = set_up()
    id = owed(ann, pat, february(6))
    reverse(admin, id)
    expect [admin, pat, ann].all(person => look(person, id).actions.is_empty())
    expect reverse(admin, id) fails e and e.message == "This claim has been reversed."
    expect assign(pat, id, march(10)) fails e and e.message == "This claim has been reversed."
  })
}

test "two admins reverse at once, and just one cancellation comes off" {
  play(() => {
    Force { admin, pat, bo, .. } = set_up()
    id = owed(bo, pat, february(20))
    assign(pat, id, march(10))
    cancel(pat, id)
    (admins, request) = ([copy admin, invited("Al", :admin).0], reversing(admin, id))
    simulate(only: [], () => {
      replies = tasks.map_index(2, i => admins[i].post_call(request))
      expect replies.count(reply => reply.status() == 200) == 1
      expect pat.send(Server.hours.payroll(none)).lines.map(it => it.hours.units)
        == [800, 450, -450]
    })
  })
}

test "an admin is shown what each reversal will do, and the officer sees why the claim ended" {
  play(() => {
    Force { admin, pat, bo, .. } = set_up()
    id = owed(bo, pat, february(20))
    assign(pat, id, march(10))
    cancel(pat, id)
    assign(pat, id, march(12))
    expect not pat.open_tab("/claims/{id}").is_visible("Reverse the last cancellation")
    tab = admin.open_tab("/claims/{id}")
    tab.click("Reverse the last cancellation")
    expect tab.texts(css("dialog li")) == [
      "This takes 4.5 hours off Bo's extra hours.",
      "Fri 12 Mar 2027 is released, which earns nothing.",
      "Wed 10 Mar 2027 is booked again, and the day stays owed.",
    ]
    tab.type("Why is it reversed?", " ")
    tab.click("Reverse it")
    expect tab.is_visible("Say why, in up to 300 characters.") and look(bo, id).hours == 12.5
    tab.type("Why is it reversed?", "Wrong officer")
    tab.click("Reverse it")
    expect tab.texts(css(".chain strong")) == ["Canceled", "Booked"]

    tab.click("Reverse the last cancellation")
    expect tab.texts(css("dialog li")) == [
      "This takes 8 hours off Bo's extra hours.",
      "Wed 10 Mar 2027 is released, which earns nothing.",
      "The claim ends, and nothing will be owed. Its date can be reported again.",
    ]
    expect tab.value("Why is it reversed?") == ""
    tab.type("Why is it reversed?", "Not a rest day")
    tab.click("Reverse it")
    expect tab.texts(css("main .badge")) == ["Reversed"] and tab.count(css("main button")) == 0
    expect bo.open_tab("/").texts(css("[aria-label=Settled] .summary > *")) == [
      "Sat 20 Feb 2027",
      "Reversed",
      "The cancellation of Sat 20 Feb 2027 was reversed: Not a rest day",
    ]
  })
}

test "a reversal is stopped once if its claim changes, and never reaches the link before" {
  play(() => {
    Force { admin, pat, bo, .. } = set_up()
    second_admin = invited("Al", :admin).0
    id = owed(bo, pat, february(20))
    assign(pat, id, march(10))
    cancel(pat, id)
    tab = admin.open_tab("/claims/{id}")
    tab.click("Reverse the last cancellation")
    tab.type("Why is it reversed?", "Wrong officer")
    assign(pat, id, march(12))
    expect becomes_true(5s, () => tab.has_text(css("dialog"), "Fri 12 Mar 2027 is released"))
    tab.click("Reverse it")
    expect tab.has_text(css("dialog"), "has changed since") and look(bo, id).hours == 12.5

    reverse(second_admin, id)
    expect becomes_true(5s, () => tab.texts(css("dialog footer button")) == ["Back"])
    expect tab.has_text(css("dialog"), "has changed since")
  })
}
