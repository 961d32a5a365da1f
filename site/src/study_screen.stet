// One passage, beside the member's own notes on it.
import editing { Draft }
import icons { Icon }
import time { Date }
import widgets/toasts
import ../../src/circle { Passage }
import ../../src/notes
import ../../src/study { LineNote }
import ./latin { Latin }
import ./layout { Shell }
import ./passage_parts { HolderName, TurnButton, When }

view StudyScreen(work_id: Int, line: Int) at "/text/{work_id}/{line}" in Shell {
  live it = await Server.study.passage(work_id, line)

  <title>"{@it.lines.title()} of {@it.title}"</title>
  <header>
    <hgroup><h1>{@it.lines.title()}</h1><p>{@it.title}</p></hgroup>
    if @it.previous is some(lines) {
      <a
        class="button ghost"
        href="/text/{work_id}/{lines.first}"
        aria-label="Back to {lines.words()}"
      >
        <Icon name={icons.chevron_left}/>
        {lines.numbers()}
      </a>
    }
    if @it.next is some(lines) {
      <a
        class="button ghost"
        href="/text/{work_id}/{lines.first}"
        aria-label="On to {lines.words()}"
      >
        {lines.numbers()}
        <Icon name={icons.chevron_right}/>
      </a>
    }
  </header>
  <div class="facing-pages">
    <div class="card stack">
      <Latin lines={@it.latin}/>
      if @it.passage is some(passage) { <Standing passage={passage} today={@it.today}/> }
    </div>
    <div class="stack">
      for note in @it.notes {
        <NoteForm work_id={work_id} note={note} is_first={note.line == @it.lines.first}/>
      }
    </div>
  </div>
}

view Standing(passage: Passage, today: Date) {
  <div class="row standing">
    if passage.holder is not none or passage.progress is not :read {
      <HolderName holder={passage.holder}/>
    }
    <When passage={passage} today={today}/>
    <span class="end"><TurnButton passage={passage}/></span>
  </div>
}

view NoteForm(work_id: Int, note: LineNote, is_first: Bool) {
  var draft = Draft.of(note.text)

  <form
    class="card"
    edits={edit @draft}
    key={note.line}
    on.submit={
      await Server.notes.save(work_id, note.line, form)
      toasts.show("Your notes have been saved.", kind: :success)
    }
  >
    <div>
      <label>
        if is_first { "Your notes" } else { "Your notes from line {note.line}" }
        <textarea
          value={edit @draft}
          placeholder="A draft translation, hard words, questions to raise…"
        ></textarea>
      </label>
    </div>
    <div class="row">
      <small class="private muted"><Icon name={icons.lock}/>"Only you can see these."</small>
      <button class="primary end">"Save"</button>
    </div>
  </form>
}
