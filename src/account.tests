// Scenes get their users from `joined` and `signed_in`, and from `invited` in people.tests.
import test_tabs { BrowserTab, css, open_tab }
import server/scenarios {
  Checkpoint, TestClient, anonymous, as_user, becomes_true, checkpoint, last_as_reply,
}
import ./main { play }
import ./people { invited }
import ./screens { sign_in_by_form }

pub fn joined(name: Str) -> TestClient { invited(name).0 }

// Returns the code that ends the link in the newest mail to them.
pub fn mailed_code(name: Str, since: Checkpoint) -> Text {
  to_them: Text = "MAIL {name.lower_ascii()}@example.com"
  expect becomes_true(20s, () => not since.outgoing_calls(to_them).is_empty())
  line = copy last_as_reply(since.outgoing_calls(to_them)).body.lines()[0]
  Text(line.cut('#').1 else panic("the mail doesn't start with a link"))
}

// The settings in `play` add an admin, who is `signed_in("admin")`.
pub fn signed_in(name: Str) -> TestClient {
  signing_in = Server.account.sign_in("{name}@example.com", "a-password")
  as_user(name).with_login(anonymous().post_call(signing_in))
}

test "signing in takes the right password, which its owner can change" with scenarios, test_tabs {
  play(() => {
    (_, tab) = (joined("ann"), open_tab("/"))
    sign_in_by_form(tab, "ann", "a-wrong-one")
    expect tab.is_visible("Those details don't match an account.")
    sign_in_by_form(tab, "ann", "a-password")
    tab.visit("/account")
    tab.type("Current password", "a-password")
    tab.type("New password", "another-password")
    tab.click("Change password")
    expect tab.is_visible("Your password has been changed.")
  })
}

test "a visitor can only sign in, and a request to join is refused" with scenarios, test_tabs {
  play(() => {
    tab = open_tab("/desk")
    expect tab.texts(css("h1")) == ["Sign in"] and tab.texts(css("main button")) == ["Sign in"]
    expect tab.texts(css("main a")) == ["Forgot your password?"]
    expect tab.is_visible("New here? Ask your duty planner for an invitation.")

    code: Text? = each(none, "", "k7qm-2x9d-ht4b")
    reply = anonymous().post_call(Server.account.join("Bo", "bo@example.com", "a-password", code))
    expect reply.status() == 403 and reply.contains("You need an invitation to join.")
    expect anonymous().send(Server.account.sign_in("bo@example.com", "a-password")) fails _
  })
}

test "a half-typed report is hidden when its officer is disabled, and back when she signs in"
    with scenarios, test_tabs {
  play(() => {
    ((ann, ann_id), admin) = (invited("Ann"), signed_in("admin"))
    tab = ann.open_tab("/report")
    tab.type("What it was canceled for", "Derby")
    _ = admin.send(Server.people.set_disabled(ann_id, true))
    expect becomes_true(15s, () => tab.is_visible("Your session has ended."))
    expect tab.texts(css("dialog h1")) == ["Sign in"]
    expect not tab.is_visible("What it was canceled for")

    _ = admin.send(Server.people.set_disabled(ann_id, false))
    sign_in_by_form(tab, "ann", "a-password")
    expect tab.count(css("dialog")) == 0 and tab.is_visible("What it was canceled for")
    expect tab.value("What it was canceled for") == "Derby"
  })
}
