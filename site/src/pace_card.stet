// The pace that the forecast goes by, and the evenings that it comes from.
import editing { Draft }
import widgets/toasts
import ../../share/dates
import ../../src/forecast { Pace }
import ../../src/programme { PaceReport }
import ../../src/texts
import ./layout { Field }

pub view PaceCard(report: PaceReport, may_change: Bool = false) {
  live tallest = report.bars.map(bar => bar.lines).max() else 1
  live counted = report.bars.count(bar => bar.is_recent)

  <div class="card stack pace">
    <hgroup>
      <h2>"{report.pace.with_noun("line", "lines")} an evening"</h2>
      <p>
        match @counted {
          0 => "That's the leader's guess, until an evening has been recorded."
          1 => "That's from the one evening so far."
          else => "That's the average of the last {@counted} evenings."
        }
      </p>
    </hgroup>
    if not report.bars.is_empty() {
      <ol class="bars" aria-label="Lines read on each evening">
        for bar in report.bars {
          <li class.recent={bar.is_recent}>
            <b>"{bar.lines}"</b>
            <div class="bar" style.height="{max(2, bar.lines * 64 / @tallest)}px"></div>
            <small>{dates.day_and_month(bar.date)}</small>
          </li>
        }
      </ol>
    } else if may_change {
      <GuessForm key={report.work_id} work_id={report.work_id} pace={report.pace}/>
    }
    <p class="ending">{ending(report)}</p>
  </div>
}

fn ending(report: PaceReport) -> Text {
  if report.finishes_on is some(date) {
    return "The text should be finished on {dates.long(date)}."
  }

  if report.evenings_lacking == 0 { return "The whole text has been read." }
  "Finishing the text will take about {report.evenings_lacking.with_noun("evening", "evenings")} more than are listed."
}

view GuessForm(work_id: Int, pace: Pace) {
  var draft = Draft.of(pace)

  <form
    class="row guess"
    edits={edit @draft}
    key={work_id}
    on.submit={
      await Server.texts.set_expected_pace(work_id, form)
      toasts.show("The forecast has been updated.", kind: :success)
    }
  >
    <Field label="Your guess" type="number" value={edit @draft} required/>
    <button>"Update"</button>
  </form>
}
