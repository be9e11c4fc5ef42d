// The forms that claim_dialogs.stet shows. Each says what its step will do, and closes once it's
// done.
import calls { Seen }
import time { Date }
import ../../share/days
import ../../share/scale { Hours, Scale }
import ../../src/claims { Claim, Link, Version }
import ../../src/compensation
import ../../src/mistakes { Quote }
import ../../src/planning
import ../../src/reporting
import ./layout { Field }
import ./report_screen { Estimate, ReportFields }

// ## The parts that they share

// This fills in a mutation's `why`.
view ReasonBox(question: Str, ...textarea) {
  <label>{question} <textarea name="why" required ...></textarea></label>
}

view Footer(submit: Str, tone: Literal = "primary", back: Str = "Back", on.close) {
  <footer>
    <button type="button" on.click={on.close()}>{back}</button>
    <button class={tone}>{submit}</button>
  </footer>
}

// ## A report

pub view ReturnForm(shown: Claim, seen: Seen<Version>, on.close) {
  <form
    on.submit={
      await Server.planning.send_back(seen, form)
      await on.close()
    }
  >
    <h2>"Return this to {shown.officer}"</h2>
    <ReasonBox question="What needs to change?"/>
    <Footer submit="Return it" on.close={on.close()}/>
  </form>
}

pub view RejectForm(shown: Claim, seen: Seen<Version>, on.close) {
  <form
    on.submit={
      await Server.planning.reject(seen, form)
      await on.close()
    }
  >
    <h2>"Reject this report from {shown.officer}?"</h2>
    <p>
      if shown.is_owed {
        "The replacement will stay booked."
      } else {
        "This ends the claim, and nothing will be owed. The date can be reported again."
      }
    </p>
    <ReasonBox question="Why is it rejected?"/>
    <Footer submit="Reject it" tone="danger" on.close={on.close()}/>
  </form>
}

// This form shows all that's at stake, so its decision only begins when it opens.
pub view CorrectReportForm(shown: Claim, link: Link, on.close) {
  live decision = calls.deciding_on(shown.version)

  <form
    on.submit={
      await Server.reporting.correct(@decision.seen, form)
      await on.close()
    }
  >
    <h2>"Correct your report"</h2>
    <ReportFields first_day={link.day} earlier={link} is_day_fixed={shown.is_owed}/>
    <Footer submit="Send to the planners" on.close={on.close()}/>
  </form>
}

// ## A replacement day

// As for correcting a report, the decision begins when this opens.
pub view CancelForm(shown: Claim, day: Date, on.close) {
  live decision = calls.deciding_on(shown.version)
  live force = Server.compensation.current()

  <form
    on.submit={
      await Server.planning.cancel(@decision.seen, form)
      await on.close()
    }
  >
    <h2>"Cancel {days.long(day)}?"</h2>
    <p>
      "This counts as announced today, so tell {shown.officer} now. Only an admin can reverse it."
    </p>
    if @force?.today is some(today) and today <= day {
      <Estimate day={day} announced_on={today}/>
    }
    <Field label="What it's canceled for" name="reason" autocomplete="off"/>
    <Footer submit="Cancel the day" tone="danger" back="Keep the day" on.close={on.close()}/>
  </form>
}

pub view AlreadyTakenForm(shown: Claim, last: Link, seen: Seen<Version>, on.close) {
  <form
    on.submit={
      await Server.planning.record_taken(seen, form)
      await on.close()
    }
  >
    <h2>"Has {shown.officer} already taken this day?"</h2>
    <p>"The day will no longer be owed, and its extra hours stay as they are."</p>
    <Field
      label="Taken on"
      hint="From {days.long(last.announced_on)}, when the last cancellation was announced, up to today."
      name="day"
      type="date"
      required
    />
    <ReasonBox question="Why wasn't it booked?"/>
    <Footer submit="Record it" on.close={on.close()}/>
  </form>
}

pub view ReleaseForm(shown: Claim, day: Date, seen: Seen<Version>, on.close) {
  <form
    on.submit={
      await Server.planning.release(seen, day, form)
      await on.close()
    }
  >
    <h2>"Release {days.long(day)}?"</h2>
    <p>
      "This earns no extra hours, and the claim will need a day again. If the force canceled the day, {shown.officer} should report that instead."
    </p>
    <ReasonBox question="Why is it released?"/>
    <Footer submit="Release it" on.close={on.close()}/>
  </form>
}

// ## Putting a mistake right

pub view TakeBackForm(shown: Claim, day: Date, seen: Seen<Version>, on.close) {
  <form
    on.submit={
      await Server.mistakes.take_back(seen, day, form)
      await on.close()
    }
  >
    <h2>"Take back {days.long(day)}?"</h2>
    <p>
      "This earns no extra hours, and the claim will need a day again. Tell {shown.officer}, who may have seen the date."
    </p>
    <ReasonBox question="Why is it taken back?"/>
    <Footer submit="Take it back" tone="danger" back="Keep the day" on.close={on.close()}/>
  </form>
}

pub view ReverseForm(shown: Claim, link: Link, seen: Seen<Version>, on.close) {
  <form
    on.submit={
      await Server.mistakes.reverse(seen, link.day, form)
      await on.close()
    }
  >
    <h2>"Reverse the cancellation of {days.long(link.day)}?"</h2>
    <ul>
      if link.hours is some(earned) {
        <li>"This takes {scale.with_unit(earned)} off {shown.officer}'s extra hours."</li>
      }
      if shown.replacement is some(day) {
        <li>"{days.long(day)} is released, which earns nothing."</li>
      }
      if shown.canceled.size > 1 {
        <li>"{days.long(link.day)} is booked again, and the day stays owed."</li>
      } else {
        <li>"The claim ends, and nothing will be owed. Its date can be reported again."</li>
      }
    </ul>
    <ReasonBox question="Why is it reversed?"/>
    <Footer submit="Reverse it" tone="danger" on.close={on.close()}/>
  </form>
}

pub view CorrectAnnouncement(link: Link, seen: Seen<Version>, on.close) {
  var announced_on: Date? = link.announced_on
  var why = ""
  live force = Server.compensation.current()

  <div class="stack">
    <h2>"Correct the announcement for {days.long(link.day)}"</h2>
    <Field
      label="Announced on"
      hint="It's recorded as {days.long(link.announced_on)}. Keep that date to apply a backdated scale."
      type="date"
      form="correction"
      value={edit @announced_on}
    />

    // Each date starts a new decision, so only someone else's change to its hours gives a warning.
    if @force is some(force) {
      <CorrectAnnouncementForm
        key={@announced_on}
        link={link}
        announced_on={@announced_on}
        scales={force.scales}
        seen={seen}
        why={edit @why}
        on.close={await on.close()}
      />
    }
  </div>
}

view CorrectAnnouncementForm(
  link: Link,
  announced_on: Date?,
  scales: List<Scale>,
  seen: Seen<Version>,
  edit why: Text,
  on.close,
) {
  live notice = announced_on.map(it => days.notice_days(it, link.day))
  live hours = if announced_on is some(date) and @notice is some(notice) {
    scale.earned(scales, date, notice)
  } else {
    none
  }

  live quote = calls.deciding_on(Quote { hours: @hours })

  <form
    id="correction"
    on.submit={
      date = announced_on else fail calls.invalid("Give the date of the announcement.")
      await Server.mistakes.correct_announcement(seen, @quote.seen, link.day, date, form)
      await on.close()
    }
  >
    if @notice is some(notice)
        and notice >= 0
        and @hours is some(hours)
        and link.hours is some(earned) {
      <p class="alert primary" role="status">
        "That's {days.notice(notice)}, which earns {scale.with_unit(hours)}. This {difference(earned, hours)}."
      </p>
    }
    <ReasonBox question="Why is it corrected?" value={edit @why}/>
    <Footer submit="Correct it" on.close={on.close()}/>
  </form>
}

fn difference(before: Hours, after: Hours) -> Text {
  if after == before { return "leaves the hours as they are" }
  if after > before {
    "adds {scale.with_unit(after - before)}"
  } else {
    "takes off {scale.with_unit(before - after)}"
  }
}
