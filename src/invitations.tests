// An invitation lasts only as long as its sender could still send it.
import test_tabs
import server/scenarios { TestClient, anonymous, checkpoint }
import ./account { mailed_code }
import ./main { play }
import ./people { invited }
import ./reset
import ./roles { Role }

with scenarios, test_tabs

// Returns the code in their link.
fn invite(sender: TestClient, name: Str, role: Role = :officer) -> Text {
  since = checkpoint()
  sender.send(Server.people.invite(name, "{name.lower_ascii()}@example.com", role))
  mailed_code(name, since)
}

fn can_join(code: Str) -> Bool {
  anonymous().send(Server.reset.set_password(code, "a-password")) catch _ { return false }
  true
}

test "an admin who is removed can't come back by an invitation to a second address" {
  play(() => {
    ((eve, eve_id), (max, _)) = (invited("Eve", :admin), invited("Max", :admin))
    code = invite(eve, "Evan", :admin)
    _ = max.send(Server.people.set_role(eve_id, :officer))
    _ = max.send(Server.people.set_disabled(eve_id, true))
    expect not can_join(code)
  })
}
