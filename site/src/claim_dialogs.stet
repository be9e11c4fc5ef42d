// The dialog for each step that needs something typed. To add one, give it a case and a title in
// `Asking`, an arm in `StepForm`, a form in step_forms.stet, and a button in next_step.stet or
// other_steps.stet.
import calls { Seen }
import time { Date }
import widgets/dialog { Dialog }
import ../../src/claims { Claim, Version }
import ./step_forms {
  AlreadyTakenForm, CancelForm, CorrectAnnouncement, CorrectReportForm, RejectForm, ReleaseForm,
  ReturnForm, ReverseForm, TakeBackForm,
}

// A case that names its day never comes to be about another while its dialog is open.
pub type Asking =
  | send_back
  | reject
  | correct_report
  | cancel
  | record_taken
  | release(Date)
  | take_back(Date)
  | correct_announcement(Date)
  | reverse(Date)

table Asking.title(self) -> Str {
  :send_back      => "Return the report"
  :reject         => "Reject the report"
  :correct_report => "Correction"
  :cancel         => "Cancellation"
  :record_taken   => "Record a day as taken"
  :release(_)     => "Release the day"
  :take_back(_) or :correct_announcement(_) or :reverse(_) => "Put a mistake right"
}

// A view of buttons sets `asking` to open this. It also gives `seen`, since a decision that began
// with the dialog would miss a change from before that opened.
pub view StepDialog(shown: Claim, seen: Seen<Version>, edit asking: Asking?) {
  if @asking is some(step) {
    <Dialog aria-label={step.title()} on.close={@asking = none}>
      <StepForm step={step} shown={shown} seen={seen} on.close={@asking = none}/>
    </Dialog>
  }
}

// The claim may change while a dialog is open. A step whose `if` no longer holds says so instead.
view StepForm(step: Asking, shown: Claim, seen: Seen<Version>, on.close) {
  last = shown.canceled.last()

  match step {
    :send_back => <ReturnForm shown={shown} seen={seen} on.close={await on.close()}/>
    :reject => <RejectForm shown={shown} seen={seen} on.close={await on.close()}/>
    :correct_report if shown.reported is some(link) => <CorrectReportForm
      shown={shown}
      link={link}
      on.close={await on.close()}
    />
    :cancel if shown.replacement is some(day) => <CancelForm
      shown={shown}
      day={day}
      on.close={await on.close()}
    />
    :record_taken if shown.actions.has(:record_taken) and last is some(link) => <AlreadyTakenForm
      shown={shown}
      last={link}
      seen={seen}
      on.close={await on.close()}
    />
    :release(day) if shown.actions.has(:release) and shown.replacement == day => <ReleaseForm
      shown={shown}
      day={day}
      seen={seen}
      on.close={await on.close()}
    />
    :take_back(day) if shown.actions.has(:take_back) and shown.replacement == day => <TakeBackForm
      shown={shown}
      day={day}
      seen={seen}
      on.close={await on.close()}
    />
    :correct_announcement(day)
      if shown.canceled.first_where(it => it.day == day) is some(link) => <CorrectAnnouncement
        link={link}
        seen={seen}
        on.close={await on.close()}
      />
    :reverse(day)
      if shown.actions.has(:reverse) and last is some(link) and link.day == day => <ReverseForm
        shown={shown}
        link={link}
        seen={seen}
        on.close={await on.close()}
      />
    else => <Overtaken on.close={on.close()}/>
  }
}

view Overtaken(on.close) {
  <form on.submit={on.close()}>
    <h2>"That can't be done now"</h2>
    <p class="alert warning" role="alert">
      "This claim has changed since you saw it. Look at it again before you go on."
    </p>
    <footer><button>"Back"</button></footer>
  </form>
}
