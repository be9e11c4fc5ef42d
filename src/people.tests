import random
import test_tabs { open_tab }
import server/scenarios { TestClient, anonymous, checkpoint, kill, start, wait }
import ./account { mailed_code, signed_in }
import ./main { play }
import ./people
import ./reset
import ./roles { Role }

// The part of someone's address before the @, unless a test gives them another.
fn login_for(name: Str) -> Text { name.lower_ascii().replace(" ", ".") }

// Returns the code in the link that they're mailed.
pub fn send_invitation(
  sender: TestClient,
  name: Str,
  role: Role = :officer,
  login: Str? = none,
) -> Text {
  (mailbox, since) = (login else login_for(name), checkpoint())
  sender.send(Server.people.invite(name, "{mailbox}@example.com", role))
  mailed_code(mailbox, since)
}

pub fn accept_invitation(code: Str) {
  anonymous().send(Server.reset.set_password(code, "a-password"))
}

// Returns someone who has joined on the admin's invitation, and their account's id.
pub fn invited(name: Str, role: Role = :officer, login: Str? = none) -> (TestClient, Text) {
  (admin, mailbox) = (signed_in("admin"), login else login_for(name))
  accept_invitation(send_invitation(admin, name, role, login: mailbox))
  (signed_in(mailbox), id_of(admin, mailbox))
}

pub fn id_of(staff: TestClient, name: Str) -> Text {
  everyone = staff.send(Server.people.list())
  copy (everyone.first_where(it => it.email == "{name}@example.com") else panic("not listed")).id
}

test "an admin invites someone as a planner, demotes them, and disables them"
    with scenarios, test_tabs {
  play(() => {
    (office, since) = (signed_in("admin").open_tab("/account"), checkpoint())
    office.click("People")
    office.click("Invite someone")
    office.type("Their name", "ann")
    office.type("Their email", "ann@example.com")
    office.type("Their role", "planner")
    office.click("Send the invitation")
    accept_invitation(mailed_code("ann", since))

    ann = signed_in("ann")
    expect ann.send(Server.people.list()).size == 2
    office.click("Change ann@example.com")
    office.click("Make officer")
    expect ann.send(Server.people.list()) fails e and e.kind is :forbidden
    office.click("Change ann@example.com")
    office.click("Disable")
    expect ann.send(Server.people.list()) fails e and e.kind is :signed_out
  })
}

test "a planner can't give a role, or change their equals or an admin" with scenarios {
  play(() => {
    ((ann, _), _) = (invited("ann", :planner), invited("bo", :planner))
    inviting = Server.people.invite("cy", "cy@example.com", :planner)
    expect ann.send(inviting) fails e and e.kind is :forbidden
    for person in ann.send(Server.people.list()) {
      expect ann.send(Server.people.set_disabled(person.id, true)) fails e and e.kind is :forbidden
    }
  })
}

test "an admin can disable another, even the first, but not themselves" with scenarios {
  play(() => {
    ((ann, ann_id), first) = (invited("ann", :admin), signed_in("admin"))
    _ = ann.send(Server.people.set_disabled(id_of(ann, "admin"), true))
    expect first.send(Server.people.list()) fails e and e.kind is :signed_out
    expect ann.send(Server.people.set_disabled(ann_id, true)) fails e and e.kind is :forbidden
  })
}

test "only an admin enables someone, or is offered that" with scenarios, test_tabs {
  play(() => {
    (admin, (pat, _), (_, bo_id)) = (signed_in("admin"), invited("Pat", :planner), invited("Bo"))
    tab = pat.open_tab("/people")
    if each(true, false) {
      _ = admin.send(Server.people.set_disabled(bo_id, true))
    } else {
      tab.click("Change bo@example.com")
      tab.click("Disable")
    }

    expect pat.send(Server.people.set_disabled(bo_id, false)) fails e and e.kind is :forbidden
    expect anonymous().send(Server.account.sign_in("bo@example.com", "a-password")) fails e
      and e.kind is :forbidden
    tab.reload()
    expect tab.is_visible("Disabled") and not tab.is_visible("Change bo@example.com")

    office = admin.open_tab("/people")
    office.click("Change bo@example.com")
    office.click("Enable")
    expect signed_in("bo").send(Server.account.me()).name == "Bo"
  })
}

// All that can happen to an account without an admin.
type Attempt = enable | set_role | withdraw | invite | ask_for_link | use_link | restart

type Seed = Int where 0 <= it < 16

test "whatever anyone but an admin tries, a disabled person stays out" (
  seed: Seed,
  has_joined: Bool,
) with scenarios {
  set_time_limit(2m)
  play(() => {
    var rng = random.new(seed)
    (admin, (pat, _), since) = (signed_in("admin"), invited("Pat", :planner), checkpoint())
    inviting = Server.people.invite("Bo", "bo@example.com", :officer)
    if has_joined { _ = invited("Bo") } else { pat.send(inviting) }
    id = id_of(admin, "bo")
    _ = admin.send(Server.people.set_disabled(id, true))

    for _ in 0..20 {
      match Attempt.all[rng.below(Attempt.all.size)] {
        :enable => _ = pat.post_call(Server.people.set_disabled(id, false))
        :set_role => _ = pat.post_call(Server.people.set_role(id, :officer))
        :withdraw => _ = pat.post_call(Server.people.withdraw(id))
        :invite => _ = pat.post_call(inviting)
        :ask_for_link => _ = anonymous().post_call(Server.reset.send_link("bo@example.com"))
        :use_link => _ =
          anonymous().post_call(Server.reset.set_password(mailed_code("bo", since), "a-password"))
        :restart => {
          kill()
          start([])
        }
      }

      wait(5s)  // for any mail
      expect anonymous().send(Server.account.sign_in("bo@example.com", "a-password")) fails _
    }

    expect admin.send(Server.people.list()).any(it => it.id == id and it.is_disabled)
  })
}

test "an admin corrects a name, even their own, and a planner can't" with scenarios, test_tabs {
  play(() => {
    (tab, (pat, pat_id)) = (signed_in("admin").open_tab("/people"), invited("pat", :planner))
    tab.click("Change admin@example.com")
    tab.click("Change the name")
    tab.type("Their name", "Insp. Ruth Adler")
    tab.click("Save")
    expect signed_in("admin").send(Server.account.me()).name == "Insp. Ruth Adler"
    expect pat.send(Server.people.rename(pat_id, Edit.of("pat", "Bo"))) fails e
      and e.kind is :forbidden
  })
}

test "a planner redoes or withdraws an invitation, but not once it's accepted" with scenarios {
  play(() => {
    ((pat, _), (_, ann_id)) = (invited("pat", :planner), invited("ann"))
    for name in ["Si", "Cy"] {
      pat.send(Server.people.invite(name, "cy@example.com", :officer))
    }

    expect names(pat) == ["Admin", "Cy", "ann", "pat"]
    pat.send(Server.people.withdraw(id_of(pat, "cy")))

    expect pat.send(Server.people.invite("Bo", "ann@example.com", :officer)) fails e
      and e.kind is :invalid
    expect pat.send(Server.people.withdraw(ann_id)) fails e and e.kind is :invalid
    expect names(pat) == ["Admin", "ann", "pat"]
  })
}

test "a planner can't change the role of someone invited by inviting them again" with scenarios {
  play(() => {
    (admin, (pat, _)) = (signed_in("admin"), invited("pat", :planner))
    admin.send(Server.people.invite("Cy", "cy@example.com", :planner))
    expect pat.send(Server.people.invite("Si", "cy@example.com", :officer)) fails e
      and e.kind is :forbidden
    expect admin.send(Server.people.list()).any(it => it.name == "Cy" and it.role is :planner)
  })
}

fn names(staff: TestClient) -> List<Text> {
  staff.send(Server.people.list()).map(it => Text(it.name)).sorted()
}
