// The evenings that have been recorded, newest first.
import calls
import widgets/dialog
import ../../share/dates
import ../../src/programme { PastEvening }
import ../../src/readings
import ./record_forms { CorrectionDialog }

pub view PastEvenings(past: [PastEvening], is_leader: Bool) {
  <div class="card stack">
    <h2>"Already read"</h2>
    <ul class="past">
      for i, evening in past {
        <li tabindex="-1">
          <span>"{evening.title}, {evening.lines.words()}"</span>
          <small class="muted">
            "{dates.short(evening.date)} {evening.date.year}"
            if not evening.readers.is_empty() { " · read by {evening.readers.join(", ")}" }
          </small>
          if is_leader and i == 0 { <div class="row"><RecordButtons evening={evening}/></div> }
        </li>
      }
    </ul>
  </div>
}

view RecordButtons(evening: PastEvening) {
  live decision = calls.deciding_on(evening.lines)
  var is_correcting = false

  action undo() {
    skip if running

    is_sure = await dialog.confirm(
      "Undo the record of {dates.long(evening.date)}?",
      detail: "{evening.lines.title()} will count as unread again.",
      accept: "Undo it",
    )
    if is_sure { await Server.readings.undo(evening.date, @decision.seen) }
  }

  <button class="small" on.click={@is_correcting = true}>"Correct"</button>
  <button class="small" on.click={undo()}>"Undo"</button>
  if @is_correcting {
    <CorrectionDialog
      date={evening.date}
      work_id={evening.work_id}
      last_line={evening.lines.last}
      on.close={@is_correcting = false}
    />
  }
}
