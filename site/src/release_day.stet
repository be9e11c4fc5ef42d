// Releasing a booked day that has passed unused.
import calls { Seen }
import time { Date }
import widgets/dialog { Dialog }
import ../../share/days
import ../../src/claims { Claim, Version }
import ../../src/planning
import ./put_right { Overtaken }

// This is drawn at every stage, so that its dialog stays to warn of a change that has ruled it out.
pub view ReleaseDay(shown: Claim) {
  live decision = calls.deciding_on(shown.version)
  live releasable: Date? = if shown.actions.has(:release) { shown.replacement } else { none }
  var asking: Date? = none

  if @releasable is some(day) {
    <div class="row">
      <button on.click={@asking = day}>"Release this day"</button>
      <small class="muted">"If it went unused, and they need another."</small>
    </div>
  }
  if @asking is some(day) {
    <Dialog aria-label="Release the day" on.close={@asking = none}>
      if @releasable == day {
        <ReleaseForm shown={shown} day={day} seen={@decision.seen} on.close={@asking = none}/>
      } else {
        <Overtaken on.close={@asking = none}/>
      }
    </Dialog>
  }
}

view ReleaseForm(shown: Claim, day: Date, seen: Seen<Version>, on.close) {
  <form
    on.submit={
      await Server.planning.release(seen, day, form)
      await on.close()
    }
  >
    <h2>"Release {days.long(day)}?"</h2>
    <p>
      "This earns no extra hours, and the claim will need a day again. If the force canceled the day, {shown.officer} should report that instead."
    </p>
    <label>"Why is it released?" <textarea name="why" required></textarea></label>
    <footer>
      <button type="button" on.click={on.close()}>"Back"</button>
      <button class="primary">"Release it"</button>
    </footer>
  </form>
}
