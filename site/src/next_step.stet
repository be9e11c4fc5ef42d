// What a claim is waiting for, with a button for each thing that the server would let this person
// do. Each row of buttons is only drawn at its own stages, so its dialog closes when the claim
// moves on.
import calls
import time { Date }
import widgets/dialog
import widgets/toasts
import ../../share/days
import ../../share/scale
import ../../share/status { Status }
import ../../src/claims { Claim, Link }
import ../../src/planning
import ../../src/reporting
import ./claim_dialogs { Asking, StepDialog }
import ./day_picker { AssignForm }

pub view NextStep(shown: Claim) {
  <h2>{headline(shown.status)}</h2>
  if shown.returned_because is some(why) { <p class="alert danger">{why}</p> }
  if shown.rejected_because is some(why) {
    <p class="alert danger">"The report was rejected: {why}"</p>
  }
  if shown.put_right is some(what) { <p class="alert warning">{what}</p> }
  if shown.reported is some(link) {
    <ReportFacts link={link}/>
    <ReportButtons shown={shown}/>
  } else if shown.replacement is some(day) {
    <p>"The replacement day is " <strong>{days.long(day)}</strong> "."</p>
    <ReplacementButtons shown={shown} day={day}/>
  } else if shown.actions.has(:assign) {
    <AssignForm shown={shown}/>
  } else if shown.status is :needs_day {
    <p>"The day is owed. A planner will assign a replacement, and it will show here."</p>
  } else {
    <p>"Nothing is owed on this claim. Its date can be reported again."</p>
  }
}

table headline(status: Status) -> Str {
  :to_decide  => "Waiting for a planner's decision"
  :returned   => "Returned to the officer"
  :needs_day  => "Waiting for a replacement day"
  :booked     => "A replacement is booked"
  :to_confirm => "Was the day taken?"
  :taken      => "The day has been taken"
  :withdrawn  => "The officer withdrew this claim"
  :rejected   => "A planner rejected this claim"
  :reversed   => "An admin reversed this claim"
}

view ReportFacts(link: Link) {
  <dl class="facts">
    <dt>"Canceled day"</dt>
    <dd>{days.long(link.day)}</dd>
    <dt>"Announced"</dt>
    <dd>"{days.long(link.announced_on)}, with {days.notice(link.notice)}"</dd>
    if not link.reason.is_blank() {
      <dt>"Canceled for"</dt>
      <dd>{link.reason}</dd>
    }
    <dt>"Would earn"</dt>
    <dd>
      if link.hours is some(hours) {
        {scale.with_unit(hours)}
      } else {
        <a href="/compensation">"The force hasn't set its compensation yet"</a>
      }
    </dd>
  </dl>
}

view ReportButtons(shown: Claim) {
  live decision = calls.deciding_on(shown.version)
  var asking: Asking? = none

  fn accept() {
    await Server.planning.accept(@decision.seen)
    toasts.show("Accepted. The day now needs a replacement.", kind: :success)
  }

  fn withdraw() {
    detail = if shown.is_owed {
      "The replacement will stay booked."
    } else {
      "Nothing will be owed."
    }

    if await dialog.confirm("Withdraw this report?", detail: detail, accept: "Withdraw it") {
      await Server.reporting.withdraw(@decision.seen)
    }
  }

  <div class="row">
    if shown.actions.has(:accept) {
      <button class="primary" on.click={await accept()}>"Accept"</button>
    }
    if shown.actions.has(:send_back) { <button on.click={@asking = :send_back}>"Return"</button> }
    if shown.actions.has(:reject) { <button on.click={@asking = :reject}>"Reject"</button> }
    if shown.actions.has(:correct) {
      <button class.primary={shown.status is :returned} on.click={@asking = :correct_report}>
        "Correct the report"
      </button>
    }
    if shown.actions.has(:withdraw) { <button on.click={await withdraw()}>"Withdraw"</button> }
  </div>
  <StepDialog shown={shown} seen={@decision.seen} asking={edit @asking}/>
}

view ReplacementButtons(shown: Claim, day: Date) {
  live decision = calls.deciding_on(shown.version)
  var asking: Asking? = none

  fn hand_back() {
    detail = "The day stays owed, and a planner will assign another. It earns no extra hours, so if the force canceled it, report that instead."
    if await dialog.confirm("Hand back {days.long(day)}?", detail: detail, accept: "Hand it back") {
      await Server.reporting.hand_back(@decision.seen)
    }
  }

  <div class="row">
    if shown.actions.has(:confirm_taken) {
      <button class="primary" on.click={await Server.reporting.confirm_taken(@decision.seen)}>
        "It was taken"
      </button>
    }
    if shown.actions.has(:report) {
      <a class="button" href="/report?day={day}">"It was canceled"</a>
    }
    if shown.actions.has(:hand_back) {
      <button on.click={await hand_back()}>"Ask for another day"</button>
    }
    if shown.actions.has(:cancel) {
      <button on.click={@asking = :cancel}>"Cancel this replacement"</button>
    }
    if shown.actions.has(:reopen) {
      <button on.click={await Server.reporting.reopen(@decision.seen)}>
        "It wasn't taken after all"
      </button>
    }
  </div>
  <StepDialog shown={shown} seen={@decision.seen} asking={edit @asking}/>
}
