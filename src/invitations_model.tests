// Staff invite people, alter each other's invitations, and are demoted, disabled and restored at
// random. A plain model, written from the rules in NOTES.md and README.md alone, says who should
// still be invited.
import random
import server/scenarios { TestClient, anonymous, checkpoint, kill, start }
import ./account { signed_in }
import ./main { play }
import ./people { accept_invitation, id_of, invited, send_invitation, Withdrawn }
import ./roles { Role }

data Sender { name: Text, id: Text, client: TestClient, role: Role, is_disabled: Bool = false }

fn Sender.could_send(self, role: Role) -> Bool {
  not @is_disabled and (@role is :admin or (@role is :planner and role is :officer))
}

// `owner` is a position among the senders. Disabling someone ends their link, so it has no `code`.
data Invitee { name: Text, id: Text, role: Role, owner: Int, code: Text?, is_disabled: Bool }

type Move = invite | set_role | toggle | withdraw | join

// Does something to one invitation, if the server lets this sender.
fn alter(edit invitee: Invitee?, name: Str, move: Move, role: Role, by: Int, senders: [Sender]) {
  client = senders[by].client
  if move is :invite {
    code = send_invitation(client, name, role) catch _ { return }
    id = id_of(client, name)
    invitee = Invitee { name, id, role, owner: by, code, is_disabled: false }
    return
  }

  was = copy invitee else return
  match move {
    :set_role => {
      _ = client.send(Server.people.set_role(was.id, role)) catch _ { return }
      if role != was.role { invitee = Invitee { ..was, role, owner: by } }
    }
    :toggle => {
      _ = client.send(Server.people.set_disabled(was.id, not was.is_disabled)) catch _ { return }
      owner = if was.is_disabled { by } else { was.owner }
      invitee = Invitee { ..was, owner, code: none, is_disabled: not was.is_disabled }
    }
    :withdraw => {
      client.send(Server.people.withdraw(was.id)) catch _ { return }
      invitee = none
    }
    :join | :invite => {
      code = was.code else return
      expect senders[was.owner].could_send(was.role)
      accept_invitation(code)
      invitee = none
    }
  }
}

// Gives a sender a role, or else disables or enables them. Returns what the admin is told.
fn change(admin: TestClient, edit sender: Sender, role: Role?) -> List<Withdrawn> {
  if role is some(new_role) {
    sender.role = new_role
    return admin.send(Server.people.set_role(sender.id, new_role))
  }

  sender.is_disabled = not sender.is_disabled
  told = admin.send(Server.people.set_disabled(sender.id, sender.is_disabled))
  if not sender.is_disabled { sender.client = signed_in(sender.name) }
  told
}

type Seed = Int where 0 <= it < 48

test "people stay invited for just as long as their invitation's owner could send it" (seed: Seed)
    with scenarios {
  set_time_limit(3m)
  play(() => {
    var rng = random.new(seed), invitees = List.filled<Invitee?>(3, none)
    admin = signed_in("admin")
    var senders: List<Sender> = ["eve", "max", "pat"].map(name => {
      (client, id) = invited(name, :admin)
      Sender { name, id, client, role: :admin }
    })

    moves = Move.all[..] + [Move.invite, :invite, :set_role, :toggle]
    roles: [Role?] = [:officer, :planner, :planner, :admin, :admin, :admin, none, none]
    for turn in 0..80 {
      (by, at) = (rng.below(senders.size), rng.below(invitees.size))
      var told = List<Withdrawn>(), ended = List<Text>()
      if rng.below(4) == 0 {
        is_back = senders[by].is_disabled and rng.below(2) == 0
        told =
          change(admin, edit senders[by], if is_back { none } else { roles[rng.below(roles.size)] })
      } else {
        name = invitees[at]?.name else "guest{turn}"
        (move, role) = (moves[rng.below(moves.size)], Role.all[rng.below(3)])
        alter(edit invitees[at], copy name, move, role, by, senders)
      }

      if turn == 40 {
        kill()
        start([])
      }

      for edit slot in invitees {
        invitee = copy slot else continue
        if invitee.is_disabled or senders[invitee.owner].could_send(invitee.role) { continue }
        if invitee.code is some(code) { expect accept_invitation(code) fails _ }

        ended.push(invitee.name)
        slot = none
      }

      expect told.map(it => it.name).sorted() == ended.sorted()
      listed = admin.send(Server.people.list()).filter(it => it.is_invited)
      expect listed.map(it => (it.id, it.role.name, it.is_disabled)).sorted()
        == invitees.filter_map(it => it).map(it => (it.id, it.role.name, it.is_disabled)).sorted()
    }
  })
}
