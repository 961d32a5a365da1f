// Where a leader moves the breaks between passages.
import icons { Icon }
import ../../src/circle { Line, Passage }
import ./latin { LatinLine }
import ./layout { Shell }
import ../../src/texts

view DivideScreen() at "/text/divide" in Shell {
  live text = await Server.texts.to_divide()

  <title>"Divide the text"</title>
  <header>
    <hgroup>
      <h1>"Divide {@text.title}"</h1>
      <p>"Cut above any line to begin a passage there. Each change is saved at once."</p>
    </hgroup>
    <a class="button primary" href="/text">"Done"</a>
  </header>
  <div class="passages">
    for i, it in @text.passages key it.passage.lines.first {
      if i > 0 and it.passage.holder is none and @text.passages[i - 1].passage.holder is none {
        <JoinButton passage={it.passage}/>
      }
      <PassageToDivide passage={it.passage} latin={it.latin}/>
    }
  </div>
}

view JoinButton(passage: Passage) {
  <button
    class="ghost small join"
    aria-label="Join line {passage.lines.first} to the passage before"
    on.click={await Server.texts.set_break(passage.work_id, passage.lines.first, false)}
  >
    <Icon name={icons.fold_vertical}/>
    "Join"
  </button>
}

view PassageToDivide(passage: Passage, latin: [Line]) {
  <article class="card">
    <div class="row">
      <h3>{passage.lines.title()}</h3>
      <small class="muted">{passage.lines.size().with_noun("line", "lines")}</small>
      if passage.holder is some(holder) {
        <span class="badge end"><Icon name={icons.lock}/>"Reserved by {holder.name}"</span>
      }
    </div>
    for line in latin {
      <div class="cuttable">
        <LatinLine line={line}/>
        if line.number > passage.lines.first and passage.holder is none {
          <button
            class="ghost icon small"
            aria-label="Begin a passage at line {line.number}"
            on.click={await Server.texts.set_break(passage.work_id, line.number, true)}
          >
            <Icon name={icons.scissors}/>
          </button>
        }
      </div>
    }
  </article>
}
