// An officer's own rest days.
import ../../share/days
import ../../src/reporting
import ./layout { Field, Shell }

view Home() at "/" in Shell {
  live canceled = await Server.reporting.mine()

  <header>
    <h1>"My rest days"</h1>
  </header>
  <form
    on.submit={
      _ = await Server.reporting.report(form)
      form.reset()
    }
  >
    <Field label="Rest day that was canceled" name="day" type="date" required/>
    <Field label="Announced on" name="announced_on" type="date" required/>
    <Field label="What for" name="reason"/>
    <button class="primary">"Send to the planners"</button>
  </form>
  <ul class="list">
    for i, day in @canceled key i { <li>{days.long(day)}</li> }
  </ul>
}
