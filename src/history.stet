// A claim's history, in words.
import time { Date }
import server/backend { User }
import ../share/days
import ../share/scale
import ./access
import ./account
import ./debt { Change, Report, Step }
import ./state { State }

// `note` is whatever the person wrote. `changes` has the figures for a mistake that was put right.
pub data Event { on: Date, by: Text, what: Text, changes: List<Text>, note: Text }

// The newest comes first.
export query of_claim(user: User, db: State, id: Text) -> List<Event> {
  access.debt(db, access.viewer(user), id).debt.history.reversed().map(entry => Event {
    on: entry.on,
    by: account.name_of(db, entry.by),
    what: describe(entry.step),
    changes: entry.change.map(before_and_after) else [],
    note: note_of(entry.step),
  })
}

table describe(step: Step) -> Text {
  :report(report)                  => "Reported {cancellation(report)}"
  :correct(report)                 => "Corrected the report to {cancellation(report)}"
  :withdraw                        => "Withdrew the report"
  :accept                          => "Accepted the report"
  :send_back(_)                    => "Returned the report"
  :reject(_)                       => "Rejected the report"
  :assign(day)                     => "Assigned {days.long(day)}"
  :record_taken(day, _)            => "Recorded {days.long(day)} as already taken"
  :cancel(_)                       => "Canceled the replacement"
  :hand_back                       => "Handed the replacement back"
  :confirm_taken                   => "Confirmed that the day was taken"
  :release(day, _)                 => "Released {days.long(day)}"
  :reopen                          => "Said that the day wasn't taken"
  :take_back(day, _)               => "Took back {days.long(day)}"
  :correct_announcement(day, _, _) => "Corrected the announcement for {days.long(day)}"
  :reverse(day, _)                 => "Reversed the cancellation of {days.long(day)}"
}

fn before_and_after(change: Change) -> List<Text> {
  Change { before, after } = change
  var lines = List<Text>()
  if before.link is some(link) {
    lines.push(
      "Announced: {days.long(link.report.announced_on)} → {day_or_none(after.link?.report.announced_on)}"
    )
    lines.push(
      "Hours for this cancellation: {scale.figure(link.hours)} → {scale.figure(after.link?.hours else 0)}"
    )
  }

  if before.replacement != after.replacement {
    lines.push("Replacement: {day_or_none(before.replacement)} → {day_or_none(after.replacement)}")
  }

  lines.push("Extra hours on the claim: {scale.figure(before.hours)} → {scale.figure(after.hours)}")
  lines
}

fn day_or_none(day: Date?) -> Text { day.map(days.long) else "none" }

fn cancellation(report: Report) -> Text {
  "{days.long(report.day)} as canceled on {days.long(report.announced_on)}"
}

table note_of(step: Step) -> Text {
  :report(report) or :correct(report)       => report.reason
  :send_back(why) or :reject(why)           => why
  :take_back(_, why) or :reverse(_, why) or :correct_announcement(_, _, why) => why
  :record_taken(_, why) or :release(_, why) => why
  :cancel(reason)                           => reason
  else                                      => ""
}
