// The steps that put a mistake right. Each says what it will do, and asks why.
import calls { Seen }
import time { Date }
import widgets/dialog { Dialog }
import ../../share/days
import ../../share/scale { Hours, Scale }
import ../../src/claims { Claim, Link, Version }
import ../../src/compensation
import ../../src/mistakes { Quote }
import ./layout { Field }

// Each names its day, so that a dialog never comes to be about another while it's open.
type Asking = take_back(Date) | correct_announcement(Date) | reverse(Date)

// This is drawn at every stage, so that a dialog stays to warn of a change that has ruled it out.
pub view PutRight(shown: Claim) {
  live decision = calls.deciding_on(shown.version)
  var asking: Asking? = none

  if shown.actions.any(it => it is :take_back | :correct_announcement | :reverse) {
    <h2 class="put-right">"Put a mistake right"</h2>
  }
  if shown.actions.has(:correct_announcement) {
    <ul class="list">
      for link in shown.canceled key link.day {
        <li>
          <div>
            {days.long(link.day)}<small>"Announced on {days.long(link.announced_on)}"</small>
          </div>
          <button
            aria-label="Correct the announcement for {days.long(link.day)}"
            on.click={@asking = :correct_announcement(link.day)}
          >
            "Correct"
          </button>
        </li>
      }
    </ul>
  }
  if shown.actions.any(it => it is :take_back | :reverse) {
    <div class="row">
      if shown.actions.has(:take_back) and shown.replacement is some(day) {
        <button on.click={@asking = :take_back(day)}>"Take back {days.long(day)}"</button>
      }
      if shown.actions.has(:reverse) and shown.canceled.last() is some(link) {
        <button on.click={@asking = :reverse(link.day)}>"Reverse the last cancellation"</button>
      }
    </div>
  }
  if @asking is some(asking) {
    <Dialog aria-label="Put a mistake right" on.close={@asking = none}>
      match asking {
        :take_back(day)
          if shown.replacement == day and shown.actions.has(:take_back) => <TakeBackForm
            shown={shown}
            day={day}
            seen={@decision.seen}
            on.close={@asking = none}
          />
        :correct_announcement(day)
          if shown.canceled.first_where(it => it.day == day) is some(link) => <Correction
            link={link}
            seen={@decision.seen}
            on.close={@asking = none}
          />
        :reverse(day)
          if shown.canceled.last() is some(link)
            and link.day == day
            and shown.actions.has(:reverse) => <ReversalForm
              shown={shown}
              link={link}
              seen={@decision.seen}
              on.close={@asking = none}
            />
        else => <Overtaken on.close={@asking = none}/>
      }
    </Dialog>
  }
}

view TakeBackForm(shown: Claim, day: Date, seen: Seen<Version>, on.close) {
  <form
    on.submit={
      await Server.mistakes.take_back(seen, day, form)
      await on.close()
    }
  >
    <h2>"Take back {days.long(day)}?"</h2>
    <p>
      "This earns no extra hours, and the claim will need a day again. Tell {shown.officer}, who may have seen the date."
    </p>
    <label>"Why is it taken back?" <textarea name="why" required></textarea></label>
    <footer>
      <button type="button" on.click={on.close()}>"Keep the day"</button>
      <button class="danger">"Take it back"</button>
    </footer>
  </form>
}

view Correction(link: Link, seen: Seen<Version>, on.close) {
  var announced_on: Date? = link.announced_on
  var why = ""
  live force = Server.compensation.current()

  <div class="stack">
    <h2>"Correct the announcement for {days.long(link.day)}"</h2>
    <Field
      label="Announced on"
      hint="It's recorded as {days.long(link.announced_on)}. Keep that date to apply a backdated scale."
      type="date"
      form="correction"
      value={edit @announced_on}
    />

    // Each date starts a new decision, so only someone else's change to its hours gives a warning.
    if @force is some(force) {
      <CorrectionForm
        key={@announced_on}
        link={link}
        announced_on={@announced_on}
        scales={force.scales}
        seen={seen}
        why={edit @why}
        on.close={await on.close()}
      />
    }
  </div>
}

view CorrectionForm(
  link: Link,
  announced_on: Date?,
  scales: List<Scale>,
  seen: Seen<Version>,
  edit why: Text,
  on.close,
) {
  live notice = announced_on.map(it => days.notice_days(it, link.day))
  live hours = if announced_on is some(date) and @notice is some(notice) {
    scale.earned(scales, date, notice)
  } else {
    none
  }

  live quote = calls.deciding_on(Quote { hours: @hours })

  <form
    id="correction"
    on.submit={
      date = announced_on else fail calls.invalid("Give the date of the announcement.")
      await Server.mistakes.correct_announcement(seen, @quote.seen, link.day, date, form)
      await on.close()
    }
  >
    if @notice is some(notice)
        and notice >= 0
        and @hours is some(hours)
        and link.hours is some(earned) {
      <p class="alert primary" role="status">
        "That's {days.notice(notice)}, which earns {scale.with_unit(hours)}. This {difference(earned, hours)}."
      </p>
    }
    <label>
      "Why is it corrected?" <textarea name="why" value={edit @why} required></textarea>
    </label>
    <footer>
      <button type="button" on.click={on.close()}>"Back"</button>
      <button class="primary">"Correct it"</button>
    </footer>
  </form>
}

fn difference(before: Hours, after: Hours) -> Text {
  if after == before { return "leaves the hours as they are" }
  if after > before {
    "adds {scale.with_unit(after - before)}"
  } else {
    "takes off {scale.with_unit(before - after)}"
  }
}

view ReversalForm(shown: Claim, link: Link, seen: Seen<Version>, on.close) {
  <form
    on.submit={
      await Server.mistakes.reverse(seen, link.day, form)
      await on.close()
    }
  >
    <h2>"Reverse the cancellation of {days.long(link.day)}?"</h2>
    <ul>
      if link.hours is some(earned) {
        <li>"This takes {scale.with_unit(earned)} off {shown.officer}'s extra hours."</li>
      }
      if shown.replacement is some(day) {
        <li>"{days.long(day)} is released, which earns nothing."</li>
      }
      if shown.canceled.size > 1 {
        <li>"{days.long(link.day)} is booked again, and the day stays owed."</li>
      } else {
        <li>"The claim ends, and nothing will be owed. Its date can be reported again."</li>
      }
    </ul>
    <label>"Why is it reversed?" <textarea name="why" required></textarea></label>
    <footer>
      <button type="button" on.click={on.close()}>"Back"</button>
      <button class="danger">"Reverse it"</button>
    </footer>
  </form>
}

pub view Overtaken(on.close) {
  <form on.submit={on.close()}>
    <h2>"That can't be done now"</h2>
    <p class="alert warning" role="alert">
      "This claim has changed since you saw it. Look at it again before you go on."
    </p>
    <footer><button>"Back"</button></footer>
  </form>
}
