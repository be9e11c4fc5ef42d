// Choosing a replacement day.
import calls
import ../../src/claims { Claim }
import ../../src/planning
import ./layout { Field }

pub view AssignForm(shown: Claim) {
  live decision = calls.deciding_on(shown.version)

  <form on.submit={await Server.planning.assign(@decision.seen, form)}>
    <Field label="Replacement day" name="day" type="date" required/>
    <button class="primary">"Assign"</button>
  </form>
}
