// The steps that need something typed.
import calls { Seen }
import time { Date }
import widgets/dialog { Dialog }
import ../../share/days
import ../../src/claims { Claim, Link, Version }
import ../../src/compensation
import ../../src/planning
import ../../src/reporting
import ./layout { Field }
import ./report_screen { Estimate, ReportFields }

// This dialog doesn't show the report, so `seen` comes from the view that does.
pub view ReturnDialog(shown: Claim, seen: Seen<Version>, on.close) {
  <Dialog aria-label="Return the report" on.close={on.close()}>
    <form
      on.submit={
        await Server.planning.send_back(seen, form)
        await on.close()
      }
    >
      <h2>"Return this to {shown.officer}"</h2>
      <label>"What needs to change?" <textarea name="why" required></textarea></label>
      <footer>
        <button type="button" on.click={on.close()}>"Back"</button>
        <button class="primary">"Return it"</button>
      </footer>
    </form>
  </Dialog>
}

// As for a return, `seen` comes from the view that shows the report.
pub view RejectDialog(shown: Claim, seen: Seen<Version>, on.close) {
  <Dialog aria-label="Reject the report" on.close={on.close()}>
    <form
      on.submit={
        await Server.planning.reject(seen, form)
        await on.close()
      }
    >
      <h2>"Reject this report from {shown.officer}?"</h2>
      <p>
        if shown.is_owed {
          "The replacement will stay booked."
        } else {
          "This ends the claim, and nothing will be owed. The date can be reported again."
        }
      </p>
      <label>"Why is it rejected?" <textarea name="why" required></textarea></label>
      <footer>
        <button type="button" on.click={on.close()}>"Back"</button>
        <button class="danger">"Reject it"</button>
      </footer>
    </form>
  </Dialog>
}

pub view CorrectDialog(shown: Claim, link: Link, on.close) {
  live decision = calls.deciding_on(shown.version)

  <Dialog aria-label="Correction" on.close={on.close()}>
    <form
      on.submit={
        await Server.reporting.correct(@decision.seen, form)
        await on.close()
      }
    >
      <h2>"Correct your report"</h2>
      <ReportFields first_day={link.day} earlier={link} is_day_fixed={shown.is_owed}/>
      <footer>
        <button type="button" on.click={on.close()}>"Back"</button>
        <button class="primary">"Send to the planners"</button>
      </footer>
    </form>
  </Dialog>
}

pub view CancelDialog(shown: Claim, day: Date, on.close) {
  live decision = calls.deciding_on(shown.version)
  live force = Server.compensation.current()

  <Dialog aria-label="Cancellation" on.close={on.close()}>
    <form
      on.submit={
        await Server.planning.cancel(@decision.seen, form)
        await on.close()
      }
    >
      <h2>"Cancel {days.long(day)}?"</h2>
      <p>
        "This counts as announced today, so tell {shown.officer} now. Only an admin can reverse it."
      </p>
      if @force?.today is some(today) and today <= day {
        <Estimate day={day} announced_on={today}/>
      }
      <Field label="What it's canceled for" name="reason" autocomplete="off"/>
      <footer>
        <button type="button" on.click={on.close()}>"Keep the day"</button>
        <button class="danger">"Cancel the day"</button>
      </footer>
    </form>
  </Dialog>
}
