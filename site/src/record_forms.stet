// A leader's forms for saying where reading stopped.
import calls
import editing { Draft }
import time { Date }
import widgets/dialog
import widgets/toasts
import ../../share/dates
import ../../share/span { LineNumber }
import ../../src/programme { Due }
import ../../src/reader
import ../../src/readings
import ./layout { Field }

pub view RecordCard(due: Due) {
  var last_line: LineNumber? = none

  action record() {
    skip if running

    line = @last_line else fail calls.invalid("Enter the number of the last line that was read.")
    await Server.readings.record(due.work_id, due.date, line)
    toasts.show("Recorded. The forecast now begins after line {line}.", kind: :success)
  }

  <form class="card record" on.submit={record()}>
    <hgroup>
      <h2>"Where did you stop on {dates.long(due.date)}?"</h2>
      <p>"Reading began at line {due.first_line}."</p>
    </hgroup>
    <div class="row">
      <Field label="Last line read" type="number" value={edit @last_line} required/>
      <button class="primary">"Record"</button>
      <LinePreview work_id={due.work_id} number={@last_line}/>
    </div>
  </form>
}

// Shows the line that a number stands for, so that a slip is seen before it moves everyone's turn.
view LinePreview(work_id: Int, number: LineNumber?) {
  live latin = Server.reader.line(work_id, number else 0)

  <output lang="la">
    if @latin is some(words) { {words} }
  </output>
}

pub view CorrectionDialog(date: Date, work_id: Int, last_line: LineNumber, on.close) {
  var draft = Draft.of(last_line)

  <dialog.Dialog aria-label="Correct the record" on.close={on.close()}>
    <form
      edits={edit @draft}
      key={date}
      on.submit={
        await Server.readings.correct(date, form)
        await on.close()
      }
    >
      <h2>{dates.long(date)}</h2>
      <Field
        label="Reading stopped after line"
        type="number"
        value={edit @draft}
        required
        autofocus
      />
      <LinePreview work_id={work_id} number={@draft.value()}/>
      <footer>
        <button type="button" on.click={on.close()}>"Cancel"</button>
        <button class="primary">"Save"</button>
      </footer>
    </form>
  </dialog.Dialog>
}
