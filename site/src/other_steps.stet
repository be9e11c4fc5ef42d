// The buttons for a day that didn't go as booked, and for putting a mistake right. These views are
// drawn at every stage, so their dialogs stay to warn of a change that has ruled a step out.
import calls
import ../../share/days
import ../../src/claims { Claim }
import ./claim_dialogs { Asking, StepDialog }

pub view OtherSteps(shown: Claim) {
  <HintedStep
    shown={shown}
    offer={if shown.actions.has(:record_taken) { :record_taken } else { none }}
    label="Already taken"
    hint="If they've had the day back without its being booked."
  />
  <HintedStep
    shown={shown}
    offer={
      if shown.actions.has(:release) and shown.replacement is some(day) {
        :release(day)
      } else {
        none
      }
    }
    label="Release this day"
    hint="If it went unused, and they need another."
  />
  <PutRight shown={shown}/>
}

// One button, which is there while the step is on offer.
view HintedStep(shown: Claim, offer: Asking?, label: Str, hint: Str) {
  live decision = calls.deciding_on(shown.version)
  var asking: Asking? = none

  if offer is not none {
    <div class="row">
      <button on.click={@asking = offer}>{label}</button>
      <small class="muted">{hint}</small>
    </div>
  }
  <StepDialog shown={shown} seen={@decision.seen} asking={edit @asking}/>
}

view PutRight(shown: Claim) {
  live decision = calls.deciding_on(shown.version)
  var asking: Asking? = none

  if shown.actions.any(it => it is :take_back | :correct_announcement | :reverse) {
    <h2 class="put-right">"Put a mistake right"</h2>
  }
  if shown.actions.has(:correct_announcement) {
    <ul class="list">
      for link in shown.canceled key link.day {
        <li>
          <div>
            {days.long(link.day)}<small>"Announced on {days.long(link.announced_on)}"</small>
          </div>
          <button
            aria-label="Correct the announcement for {days.long(link.day)}"
            on.click={@asking = :correct_announcement(link.day)}
          >
            "Correct"
          </button>
        </li>
      }
    </ul>
  }
  if shown.actions.any(it => it is :take_back | :reverse) {
    <div class="row">
      if shown.actions.has(:take_back) and shown.replacement is some(day) {
        <button on.click={@asking = :take_back(day)}>"Take back {days.long(day)}"</button>
      }
      if shown.actions.has(:reverse) and shown.canceled.last() is some(link) {
        <button on.click={@asking = :reverse(link.day)}>"Reverse the last cancellation"</button>
      }
    </div>
  }
  <StepDialog shown={shown} seen={@decision.seen} asking={edit @asking}/>
}
