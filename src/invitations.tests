// An invitation lasts only as long as its sender could still send it.
import tasks
import test_tabs { css }
import server/scenarios { TestClient, anonymous, checkpoint, start, wait }
import ./account { mailed_code, signed_in }
import ./main { play, play_upgrading }
import ./people { accept_invitation, id_of, invited, send_invitation }
import ./reset

with scenarios, test_tabs

fn can_join(code: Str) -> Bool {
  accept_invitation(code) catch _ { return false }
  true
}

test "an admin who is removed can't come back by an invitation to a second address" {
  play(() => {
    ((eve, eve_id), (max, _)) = (invited("Eve", :admin), invited("Max", :admin))
    code = send_invitation(eve, "Evan", :admin)
    _ = max.send(Server.people.set_role(eve_id, :officer))
    _ = max.send(Server.people.set_disabled(eve_id, true))
    expect not can_join(code)
  })
}

fn still_invited(staff: TestClient) -> List<Text> {
  staff.send(Server.people.list()).filter(it => it.is_invited).map(it => Text(it.name)).sorted()
}

test "an admin is told which invitations a demotion or a disabling withdraws, and none comes back" {
  play(() => {
    (eve, max, pat) =
      (invited("Eve", :admin).0, invited("Max", :admin).0, invited("Pat", :planner).0)
    expect can_join(send_invitation(eve, "Ann"))
    (evans, ollys, flos) = (
      send_invitation(eve, "Evan", :admin),
      send_invitation(eve, "Olly"),
      send_invitation(pat, "Flo"),
    )
    tab = max.open_tab("/people")
    tab.click("Change eve@example.com")
    tab.click("Make planner")
    expect tab.texts(css("dialog h2")) == ["1 invitation has been withdrawn"]
    expect tab.texts(css("dialog li")) == ["Evan evan@example.com Admin"]
    tab.click("OK")
    expect not tab.has_text(css("main"), "Evan") and not can_join(evans)
    expect still_invited(max) == ["Flo", "Olly"]

    wait(11m)  // A link is only mailed every ten minutes.
    since = checkpoint()
    for name in ["evan", "olly"] {
      anonymous().send(Server.reset.send_link("{name}@example.com"))
    }

    ollys_latest = mailed_code("olly", since)
    wait(1m)
    expect since.outgoing_calls("MAIL evan@example.com").is_empty()

    tab.click("Change eve@example.com")
    tab.click("Disable")
    expect tab.texts(css("dialog li")) == ["Olly olly@example.com Officer"]
    tab.click("OK")
    tab.click("Change eve@example.com")
    tab.click("Enable")
    expect tab.count(css("dialog")) == 0 and still_invited(max) == ["Flo"]
    expect not can_join(evans) and not can_join(ollys) and not can_join(ollys_latest)
    expect can_join(flos) and signed_in("ann").send(Server.account.me()).name == "Ann"
  })
}

test "an invitation belongs to whoever last sent it, changed its role or enabled its person" {
  play(() => {
    ((eve, eve_id), (max, max_id)) = (invited("Eve", :admin), invited("Max", :admin))
    pat = invited("Pat", :planner).0
    _ = send_invitation(eve, "Evan", :admin)
    evans = send_invitation(max, "Evan", :admin)
    flos = send_invitation(pat, "Flo")
    _ = eve.send(Server.people.set_role(id_of(eve, "flo"), :admin))
    _ = send_invitation(eve, "Gus")
    gus_id = id_of(max, "gus")
    _ = max.send(Server.people.set_disabled(gus_id, true))

    expect max.send(Server.people.set_disabled(eve_id, true)).map(it => it.name) == ["Flo"]
    expect can_join(evans) and not can_join(flos)
    expect max.send(Server.people.list()).any(it => it.id == gus_id and it.is_disabled)
    expect send_invitation(pat, "Gus") fails e and e.kind is :invalid

    _ = max.send(Server.people.set_disabled(gus_id, false))
    expect signed_in("admin").send(Server.people.set_role(max_id, :officer)).map(it => it.name)
      == ["Gus"]
  })
}

test "an admin invites one address, and joins on another, as she's removed" {
  play(() => {
    ((eve, eve_id), (max, _)) = (invited("Eve", :admin), invited("Max", :admin))
    code = send_invitation(eve, "Evan", :admin)
    removing =
      each(Server.people.set_role(eve_id, :planner), Server.people.set_disabled(eve_id, true))
    simulate(only: [], () => {
      replies = tasks.map_index(3, i => match i {
        0 => max.post_call(removing)
        1 => eve.post_call(Server.people.invite("Ed", "ed@example.com", :admin))
        else => anonymous().post_call(Server.reset.set_password(code, "a-password"))
      })

      // Evan has either joined while Eve was an admin, or been withdrawn.
      has_joined = replies[2].status() == 200
      expect replies[0].status() == 200 and still_invited(max).is_empty()
      expect replies[0].contains("evan@example.com") != has_joined
      expect max.send(Server.people.list()).any(it => it.name == "Evan") == has_joined
    })
  })
}

test "an earlier release's invitation outlives its sender, until someone touches it" {
  play_upgrading(() => {
    ((eve, eve_id), (max, _)) = (invited("Eve", :admin), invited("Max", :admin))
    (evans, _) = (send_invitation(eve, "Evan", :admin), send_invitation(eve, "Olly"))
    start([])
    _ = eve.send(Server.people.set_role(id_of(eve, "olly"), :planner))
    expect max.send(Server.people.set_disabled(eve_id, true)).map(it => it.name) == ["Olly"]
    expect can_join(evans)
  })
}

test "the admin is told even if the reply is lost, and the change takes the row out of their search" {
  play(() => {
    _ = send_invitation(invited("Pat", :planner).0, "Flo")
    tab = signed_in("admin").open_tab("/people")
    tab.type("Search", "Duty planner")
    tab.click("Change pat@example.com")
    tab.set_network(each(:ok, :lost_reply(1)))
    tab.click("Make officer")
    wait(15s)
    expect tab.texts(css("dialog li")) == ["Flo flo@example.com Officer"]
  })
}

test "invitations outlast any change of role that leaves their sender able to send them" {
  play(() => {
    (pat, max) = (invited("Pat", :planner).0, invited("Max", :admin).0)
    for name in ["Flo", "Gus"] { _ = send_invitation(pat, name) }
    tab = max.open_tab("/people")
    for item in ["Make admin", "Make planner"] {
      tab.click("Change pat@example.com")
      tab.click(item)
      expect tab.count(css("dialog")) == 0 and still_invited(max) == ["Flo", "Gus"]
    }

    tab.click("Change pat@example.com")
    tab.click("Make officer")
    expect tab.texts(css("dialog h2")) == ["2 invitations have been withdrawn"]
    expect tab.texts(css("dialog li")).sorted()
      == ["Flo flo@example.com Officer", "Gus gus@example.com Officer"]
  })
}
