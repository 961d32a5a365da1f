// Where a leader moves the breaks between passages.
import editing { Draft }
import icons { Icon }
import widgets/dialog
import ../../src/circle { Line, Passage }
import ./latin { LatinLine }
import ./layout { Field, Shell }
import ../../src/reader { WholeText }
import ../../src/texts

view DivideScreen() at "/text/divide" in Shell {
  live text = await Server.texts.to_divide()
  var correcting: Int? = none  // the number of the line

  <title>"Divide the text"</title>
  <header>
    <hgroup>
      <h1>"Divide {@text.title}"</h1>
      <p>
        "Cut above a line to begin a passage there, or press the line to correct it. Each change is saved at once."
      </p>
    </hgroup>
    <a class="button primary" href="/text">"Done"</a>
  </header>
  <div class="passages">
    for i, it in @text.passages key it.passage.lines.first {
      if i > 0 and it.passage.holder is none and @text.passages[i - 1].passage.holder is none {
        <JoinButton passage={it.passage}/>
      }
      <PassageToDivide passage={it.passage} latin={it.latin} on.correct={@correcting = value}/>
    }
  </div>
  if @correcting is some(number) and line_in(@text, number) is some(line) {
    <LineDialog work_id={@text.work_id} line={line} on.close={@correcting = none}/>
  }
}

fn line_in(text: WholeText, number: Int) -> Line? {
  found = try text.passages.first_where(it => it.passage.lines.has(number))
  found.latin.first_where(line => line.number == number)
}

view JoinButton(passage: Passage) {
  <button
    class="ghost small join"
    aria-label="Join line {passage.lines.first} to the passage before"
    on.click={await Server.texts.set_break(passage.work_id, passage.lines.first, false)}
  >
    <Icon name={icons.fold_vertical}/>
    "Join"
  </button>
}

view PassageToDivide(passage: Passage, latin: [Line], on.correct: Int) {
  <article class="card">
    <div class="row">
      <h3>{passage.lines.title()}</h3>
      <small class="muted">{passage.lines.size().with_noun("line", "lines")}</small>
      if passage.holder is some(holder) {
        <span class="badge end"><Icon name={icons.lock}/>"Reserved by {holder.name}"</span>
      }
    </div>
    for line in latin {
      <div class="cuttable">
        <button
          class="plain verse"
          aria-label="Correct line {line.number}"
          on.click={on.correct(line.number)}
        >
          <LatinLine line={line}/>
        </button>
        if line.number > passage.lines.first and passage.holder is none {
          <button
            class="ghost icon small cut"
            aria-label="Begin a passage at line {line.number}"
            on.click={await Server.texts.set_break(passage.work_id, line.number, true)}
          >
            <Icon name={icons.scissors}/>
          </button>
        }
      </div>
    }
  </article>
}

view LineDialog(work_id: Int, line: Line, on.close) {
  // A line in older data may only look empty, and what's typed would be added to that.
  var draft = Draft.of(line.latin).preset((edit new) => if line.latin.is_blank() { new.set("") })

  <dialog.Dialog aria-label="Correct a line" on.close={on.close()}>
    <form
      edits={edit @draft}
      key={(work_id, line.number)}
      on.submit={
        await Server.texts.correct_line(work_id, line.number, form)
        await on.close()
      }
    >
      <h2>"Line {line.number}"</h2>
      <Field label="Latin" lang="la" spellcheck="false" value={edit @draft} required autofocus/>
      <footer>
        <button type="button" on.click={on.close()}>"Cancel"</button>
        <button class="primary">"Save"</button>
      </footer>
    </form>
  </dialog.Dialog>
}
