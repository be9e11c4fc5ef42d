// Recording a day off that the officer has already had.
import calls { Seen }
import widgets/dialog { Dialog }
import ../../share/days
import ../../src/claims { Claim, Link, Version }
import ../../src/planning
import ./layout { Field }
import ./put_right { Overtaken }

// This is drawn at every stage, so that its dialog stays to warn of a change that has ruled it out.
pub view AlreadyTaken(shown: Claim) {
  live decision = calls.deciding_on(shown.version)
  var is_asking = false

  if shown.actions.has(:record_taken) {
    <div class="row">
      <button on.click={@is_asking = true}>"Already taken"</button>
      <small class="muted">"If they've had the day back without its being booked."</small>
    </div>
  }
  if @is_asking {
    <Dialog aria-label="Record a day as taken" on.close={@is_asking = false}>
      if shown.actions.has(:record_taken) and shown.canceled.last() is some(last) {
        <RecordForm shown={shown} last={last} seen={@decision.seen} on.close={@is_asking = false}/>
      } else {
        <Overtaken on.close={@is_asking = false}/>
      }
    </Dialog>
  }
}

view RecordForm(shown: Claim, last: Link, seen: Seen<Version>, on.close) {
  <form
    on.submit={
      await Server.planning.record_taken(seen, form)
      await on.close()
    }
  >
    <h2>"Has {shown.officer} already taken this day?"</h2>
    <p>"The day will no longer be owed, and its extra hours stay as they are."</p>
    <Field
      label="Taken on"
      hint="From {days.long(last.announced_on)}, when the last cancellation was announced, up to today."
      name="day"
      type="date"
      required
    />
    <label>"Why wasn't it booked?" <textarea name="why" required></textarea></label>
    <footer>
      <button type="button" on.click={on.close()}>"Back"</button>
      <button class="primary">"Record it"</button>
    </footer>
  </form>
}
