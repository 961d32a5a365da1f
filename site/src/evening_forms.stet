// A leader's forms for listing and changing evenings.
import editing { Draft }
import time { Date }
import widgets/dialog
import widgets/toasts
import ../../share/dates
import ../../src/evenings
import ../../src/programme { Agenda }
import ./layout { Field }

// The week after the last evening that's listed, or else this week's Thursday or the next.
fn likely_date(today: Date, latest: Date?) -> Date? {
  if latest is some(date) and date >= today { return date.plus_days(7) }
  thursday = try today.monday().plus_days(3)
  if thursday >= today { thursday } else { thursday.plus_days(7) }
}

pub view AddEveningsDialog(today: Date, latest: Date?, on.close) {
  <dialog.Dialog aria-label="Add evenings" on.close={on.close()}>
    // allow(unchecked-edit): The date is only a suggestion, and adding replaces nothing.
    <form
      on.submit={
        added = await Server.evenings.add(form)
        toasts.show("Added {added.with_noun("evening", "evenings")}.", kind: :success)
        await on.close()
      }
    >
      <h2>"Add evenings"</h2>
      <Field
        label="First date"
        name="first"
        type="date"
        value="{likely_date(today, latest) else today}"
        required
      />
      <Field label="How many" name="count" type="number" value="6" required/>
      <label>
        "How often"
        <select name="weeks_apart" value="1">
          <option value="1">"Every week"</option>
          for weeks in 2..=4 { <option value="{weeks}">"Every {weeks} weeks"</option> }
        </select>
      </label>
      <Field label="Time and place" name="remark" placeholder="18:00, Kaisa House"/>
      <footer>
        <button type="button" on.click={on.close()}>"Cancel"</button>
        <button class="primary">"Add"</button>
      </footer>
    </form>
  </dialog.Dialog>
}

pub view MoveDialog(date: Date, on.close) {
  action move(new_date: Date) {
    skip if running

    await Server.evenings.move(date, new_date)
    toasts.show("Moved to {dates.long(new_date)}.", kind: :success)
    await on.close()
  }

  <dialog.Dialog aria-label="Move the evening" on.close={on.close()}>
    <form key={date} on.submit={move(form)}>
      <h2>"Move {dates.long(date)}"</h2>
      <Field label="New date" name="new_date" type="date" required autofocus/>
      <p class="muted">
        "The other members will get a mail. Absences stay with their dates, and any standing in on this evening ends."
      </p>
      <footer>
        <button type="button" on.click={on.close()}>"Cancel"</button>
        <button class="primary">"Move"</button>
      </footer>
    </form>
  </dialog.Dialog>
}

pub view RemarkDialog(agenda: Agenda, on.close) {
  var draft = Draft.of(agenda.remark)

  <dialog.Dialog aria-label="Time and place" on.close={on.close()}>
    <form
      edits={edit @draft}
      key={agenda.date}
      on.submit={
        await Server.evenings.set_remark(agenda.date, form)
        await on.close()
      }
    >
      <h2>{dates.long(agenda.date)}</h2>
      <Field label="Time and place" value={edit @draft} autofocus/>
      <footer>
        <button type="button" on.click={on.close()}>"Cancel"</button>
        <button class="primary">"Save"</button>
      </footer>
    </form>
  </dialog.Dialog>
}
