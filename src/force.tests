// A small force for scenes to start from, and a short way to take each step on its claims.
import calls { ExportCall, Seen }
import time { Date }
import server/scenarios { TestClient }
import ../share/days
import ../share/scale
import ./account { signed_in }
import ./claims { Claim, Version }
import ./compensation { publish_scale, usual_bands }
import ./dates { march }
import ./people { invited }
import ./mistakes { Quote }
import ./reporting
import ./planning

// Pat and Quinn are planners, and Ann and Bo are officers.
pub data Force {
  admin: TestClient,
  pat: TestClient,
  quinn: TestClient,
  ann: TestClient,
  bo: TestClient,
}

pub fn set_up() -> Force {
  admin = signed_in("admin")
  publish_scale(admin, march(1), usual_bands)
  Force {
    admin,
    pat: invited("Pat", :planner).0,
    quinn: invited("Quinn", :planner).0,
    ann: invited("Ann").0,
    bo: invited("Bo").0,
  }
}

// `Server.FILE.NAME(…)` makes the call that the page would. A client's `send` sends it and returns
// the result, or fails as it would on the page. `post_call` returns the whole reply.
pub fn look(person: TestClient, id: Str) -> Claim { person.send(Server.claims.one(id)) }
pub fn seen(person: TestClient, id: Str) -> Seen<Version> { Seen.of(look(person, id).version) }

// Makes a claim for a day that was canceled with no notice, and has it accepted.
pub fn owed(officer: TestClient, planner: TestClient, day: Date) -> Text {
  id = report(officer, day, day)
  accept(planner, id)
  id
}

// ## An officer's steps. A planner can confirm and reopen too.

pub fn report(officer: TestClient, day: Date, announced_on: Date, reason: Str = "") -> Text {
  officer.send(Server.reporting.report(day, announced_on, reason))
}

pub fn correct_report(
  officer: TestClient,
  id: Str,
  day: Date,
  announced_on: Date,
  reason: Str = "",
) {
  officer.send(Server.reporting.correct(seen(officer, id), day, announced_on, reason))
}

pub fn withdraw(officer: TestClient, id: Str) {
  officer.send(Server.reporting.withdraw(seen(officer, id)))
}

pub fn hand_back(officer: TestClient, id: Str) {
  officer.send(Server.reporting.hand_back(seen(officer, id)))
}

pub fn confirm_taken(person: TestClient, id: Str) {
  person.send(Server.reporting.confirm_taken(seen(person, id)))
}

pub fn reopen(person: TestClient, id: Str) {
  person.send(Server.reporting.reopen(seen(person, id)))
}

// ## A planner's steps

pub fn accept(planner: TestClient, id: Str) {
  planner.send(Server.planning.accept(seen(planner, id)))
}

pub fn send_back(planner: TestClient, id: Str, why: Str) {
  planner.send(Server.planning.send_back(seen(planner, id), why))
}

pub fn reject(planner: TestClient, id: Str, why: Str) {
  planner.send(Server.planning.reject(seen(planner, id), why))
}

pub fn assign(planner: TestClient, id: Str, day: Date) {
  planner.send(Server.planning.assign(seen(planner, id), day))
}

pub fn record_taken(planner: TestClient, id: Str, day: Date, why: Str = "Agreed locally") {
  planner.send(Server.planning.record_taken(seen(planner, id), day, why))
}

pub fn cancel(planner: TestClient, id: Str, reason: Str = "") {
  planner.send(Server.planning.cancel(seen(planner, id), reason))
}

pub fn release(planner: TestClient, id: Str, day: Date) {
  planner.send(Server.planning.release(seen(planner, id), day, "Off sick"))
}

pub fn take_back(planner: TestClient, id: Str, day: Date) {
  planner.send(Server.mistakes.take_back(seen(planner, id), day, "Wrong week"))
}

// ## An admin's steps

// This and `reversing` give the call that the admin's page would make now, to send later.
pub fn correcting(admin: TestClient, id: Str, day: Date, announced_on: Date) -> ExportCall<()> {
  scales = admin.send(Server.compensation.current()).scales
  quote = Quote { hours: scale.earned(scales, announced_on, days.notice_days(announced_on, day)) }
  Server.mistakes.correct_announcement(
    seen(admin, id),
    Seen.of(quote),
    day,
    announced_on,
    "Wrong date",
  )
}

pub fn correct_announcement(admin: TestClient, id: Str, day: Date, announced_on: Date) {
  admin.send(correcting(admin, id, day, announced_on))
}

pub fn reversing(admin: TestClient, id: Str, why: Str = "Wrong officer") -> ExportCall<()> {
  shown = look(admin, id)
  Server.mistakes.reverse(
    Seen.of(shown.version),
    shown.canceled.last()?.day else shown.original_day,
    why,
  )
}

pub fn reverse(admin: TestClient, id: Str, why: Str = "Wrong officer") {
  admin.send(reversing(admin, id, why))
}
