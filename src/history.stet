// A claim's history, in words.
import time { Date }
import server/backend { User }
import ../share/days
import ./access
import ./account
import ./debt { Report, Step }
import ./state { State }

// `note` is whatever the person wrote.
pub data Event { on: Date, by: Text, what: Text, note: Text }

// The newest comes first.
export query of_claim(user: User, db: State, id: Text) -> List<Event> {
  access.debt(db, access.viewer(user), id).debt.history.reversed().map(entry => Event {
    on: entry.on,
    by: account.name_of(db, entry.by),
    what: describe(entry.step),
    note: note_of(entry.step),
  })
}

table describe(step: Step) -> Text {
  :report(report)  => "Reported {cancellation(report)}"
  :correct(report) => "Corrected the report to {cancellation(report)}"
  :withdraw        => "Withdrew the report"
  :accept          => "Accepted the report"
  :send_back(_)    => "Returned the report"
  :reject(_)       => "Rejected the report"
  :assign(day)     => "Assigned {days.long(day)}"
  :cancel(_)       => "Canceled the replacement"
  :hand_back       => "Handed the replacement back"
  :confirm_taken   => "Confirmed that the day was taken"
  :reopen          => "Said that the day wasn't taken"
}

fn cancellation(report: Report) -> Text {
  "{days.long(report.day)} as canceled on {days.long(report.announced_on)}"
}

table note_of(step: Step) -> Text {
  :report(report) or :correct(report) => report.reason
  :send_back(why) or :reject(why)     => why
  :cancel(reason)                     => reason
  else                                => ""
}
