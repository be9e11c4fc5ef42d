// Scenes run the real main on a simulated network, disk and clock.
import server/rules
import server/scenarios
import ./account { joined }  // so that stet eval has it

// Starts the server and runs a scene.
pub fn play(scene: fn()) { play_in("UTC0", scene) }

pub fn play_in(time_zone: Str, scene: fn()) { play_with(main, time_zone, scene) }

// Each restart in this scene is like an upgrade from a release that saved no invitation's owner.
pub fn play_upgrading(scene: fn()) { play_with(forget_owners_and_start, "UTC0", scene) }

fn forget_owners_and_start() -> u8 {
  forget_owners() catch _ { return 1 }
  main()
}

fn forget_owners() {
  with saved_state.Store = database.open(state.store_options) {
    database.change(rules.no_caller(), (db, _) => db.invitations.clear())
  }
}

fn play_with(program: concurrent fn() -> u8, time_zone: Str, scene: fn()) {
  settings: [Str] = [
    "TZ={time_zone}",
    "ADMIN_EMAIL=admin@example.com",
    "ADMIN_PASSWORD=a-password",
    "SMTP={scenarios.mail_relay_address("smtp")}",
    "MAIL_FROM=app@example.com",
    "SITE_URL=https://app.example",
  ]

  scenarios.run(program, settings: settings, scene)
}
