// The steps that put a mistake right. Each says what it will do, and asks why.
import calls { Seen }
import time { Date }
import widgets/dialog { Dialog }
import ../../share/days
import ../../src/claims { Claim, Version }
import ../../src/mistakes

// Each names its day, so that a dialog never comes to be about another while it's open.
type Asking = take_back(Date)

// This is drawn at every stage, so that a dialog stays to warn of a change that has ruled it out.
pub view PutRight(shown: Claim) {
  live decision = calls.deciding_on(shown.version)
  var asking: Asking? = none

  if shown.actions.has(:take_back) {
    <h2>"Put a mistake right"</h2>
    <div class="row">
      if shown.replacement is some(day) {
        <button on.click={@asking = :take_back(day)}>"Take back this date"</button>
      }
    </div>
  }
  if @asking is some(asking) {
    <Dialog aria-label="Put a mistake right" on.close={@asking = none}>
      match asking {
        :take_back(day)
          if shown.replacement == day and shown.actions.has(:take_back) => <TakeBackForm
            shown={shown}
            day={day}
            seen={@decision.seen}
            on.close={@asking = none}
          />
        else => <Overtaken on.close={@asking = none}/>
      }
    </Dialog>
  }
}

view TakeBackForm(shown: Claim, day: Date, seen: Seen<Version>, on.close) {
  <form
    on.submit={
      await Server.mistakes.take_back(seen, day, form)
      await on.close()
    }
  >
    <h2>"Take back {days.long(day)}?"</h2>
    <p>
      "This earns no extra hours, and the claim will need a day again. Tell {shown.officer}, who may have seen the date."
    </p>
    <label>"Why is it taken back?" <textarea name="why" required></textarea></label>
    <footer>
      <button type="button" on.click={on.close()}>"Keep the day"</button>
      <button class="danger">"Take it back"</button>
    </footer>
  </form>
}

view Overtaken(on.close) {
  <form on.submit={on.close()}>
    <h2>"That can't be done now"</h2>
    <p class="alert warning" role="alert">
      "This claim has changed since you saw it. Look at it again before you go on."
    </p>
    <footer><button>"Back"</button></footer>
  </form>
}
