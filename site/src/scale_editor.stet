// The form in which an admin sets the compensation.
import calls
import editing { Draft }
import icons { Icon }
import router
import widgets/toasts
import ../../share/days
import ../../share/scale
import ../../src/compensation
import ./layout { Field, Shell }

view ScaleEditor() at "/compensation/new" in Shell {
  live proposal = await Server.compensation.proposal()
  live force = await Server.compensation.current()
  live planned = scale.planned(@force.scales, @force.today)
  live decision = calls.deciding_on(@planned)
  var draft = Draft.of(@proposal)

  <title>"Set a new scale"</title>
  <header>
    <hgroup>
      <h1>"Set a new scale"</h1>
      <p>"Each band runs from its notice up to the next band's. The last has no end."</p>
    </hgroup>
  </header>
  <form
    class="card short-form"
    edits={edit @draft}
    key={1}
    on.submit={
      await Server.compensation.publish(@decision.seen, form)
      toasts.show("The scale has been published.", kind: :success)
      router.push("/compensation")
    }
  >
    <div class="band-rows">
      <p aria-hidden="true"><span>"Days of notice, from"</span><span>"Extra hours"</span></p>
      for i, _ in @draft.rows {
        <div>
          <div>
            <input
              aria-label="Days of notice in band {i + 1}"
              inputmode="numeric"
              value={edit @draft.rows[i].least_notice}
              required
            />
          </div>
          <div>
            <input
              aria-label="Hours in band {i + 1}"
              inputmode="decimal"
              value={edit @draft.rows[i].hours}
              required
            />
          </div>
          <button
            type="button"
            class="ghost icon"
            aria-label="Remove band {i + 1}"
            on.click={_ = @draft.rows.remove(i)}
          >
            <Icon name={icons.x}/>
          </button>
        </div>
      }
    </div>
    <button type="button" on.click={@draft.rows.add().id.set(Random.below(1 << 50))}>
      <Icon name={icons.plus}/>
      "Add a band"
    </button>
    <fieldset>
      <legend>"When it applies"</legend>
      <label>
        <input type="radio" value="announced_from" checked={edit @draft.covers}/> "From a date"
      </label>
      <label>
        <input type="radio" value="all_so_far" checked={edit @draft.covers}/>
        "For every cancellation so far"
      </label>
    </fieldset>
    if @draft.covers.announced_from.is_on() {
      <Field
        label="For cancellations announced from"
        hint={
          if @force.scales.is_empty() {
            "The force's first scale also covers the time before this date."
          } else {
            "This replaces any scale that starts on that date, or between then and today. Earlier announcements keep their scale."
          }
        }
        type="date"
        value={edit @draft.covers.announced_from}
        required
      />
    } else {
      <p class="muted">
        "This replaces every scale that isn't planned for later. Hours that have been earned stay the same."
      </p>
    }
    for start in @planned.filter_map(it => it.starts_on) {
      <p class="alert">
        "A scale is planned from {days.long(start)}. It stays, unless you give that date."
      </p>
    }
    <footer>
      <button type="button" on.click={router.push("/compensation")}>"Cancel"</button>
      <button class="primary">"Publish"</button>
    </footer>
  </form>
}
