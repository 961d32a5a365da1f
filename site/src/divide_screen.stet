// Where a leader moves the breaks between passages.
import icons { Icon }
import ../../src/reader { FullPassage }
import ./latin { LatinLine }
import ./layout { Shell }
import ../../src/texts

view DivideScreen() at "/text/divide" in Shell {
  live text = await Server.texts.to_divide()

  <title>"Divide the text"</title>
  <header>
    <hgroup>
      <h1>"Divide {@text.title}"</h1>
      <p>"Cut above any line to begin a passage there. Each change is saved at once."</p>
    </hgroup>
    <a class="button primary" href="/text">"Done"</a>
  </header>
  <div class="passages">
    for i, passage in @text.passages key passage.lines.first {
      <PassageToDivide work_id={@text.work_id} passage={passage} may_join={i > 0}/>
    }
  </div>
}

view PassageToDivide(work_id: Int, passage: FullPassage, may_join: Bool) {
  live first = passage.lines.first

  if may_join {
    <button
      class="ghost small join"
      aria-label="Join line {@first} to the passage before"
      on.click={await Server.texts.set_break(work_id, @first, false)}
    >
      <Icon name={icons.fold_vertical}/>
      "Join"
    </button>
  }
  <article class="card">
    <div class="row">
      <h3>{passage.lines.title()}</h3>
      <small class="muted">{passage.lines.size().with_noun("line", "lines")}</small>
    </div>
    for line in passage.latin {
      <div class="cuttable">
        <LatinLine line={line}/>
        if line.number > @first {
          <button
            class="ghost icon small"
            aria-label="Begin a passage at line {line.number}"
            on.click={await Server.texts.set_break(work_id, line.number, true)}
          >
            <Icon name={icons.scissors}/>
          </button>
        }
      </div>
    }
  </article>
}
