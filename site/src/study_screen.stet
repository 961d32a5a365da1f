// One passage, beside the member's own notes on it.
import drafts
import editing { Draft }
import icons { Icon }
import time { Date }
import widgets/toasts
import ../../src/circle { Passage }
import ../../src/notes
import ../../src/study { LineNote, Study }
import ./latin { Latin }
import ./layout { Shell }
import ./passage_parts { HolderName, TurnButton, When }

view StudyScreen(work_id: Int, line: Int) at "/text/{work_id}/{line}" in Shell {
  live it = await Server.study.passage(work_id, line)

  <title>"{@it.lines.title()} of {@it.title}"</title>
  <header>
    <hgroup><h1>{@it.lines.title()}</h1><p>{@it.title}</p></hgroup>
    if @it.previous is some(lines) {
      <a
        class="button ghost"
        href="/text/{work_id}/{lines.first}"
        aria-label="Back to {lines.words()}"
      >
        <Icon name={icons.chevron_left}/>
        {lines.numbers()}
      </a>
    }
    if @it.next is some(lines) {
      <a
        class="button ghost"
        href="/text/{work_id}/{lines.first}"
        aria-label="On to {lines.words()}"
      >
        {lines.numbers()}
        <Icon name={icons.chevron_right}/>
      </a>
    }
  </header>
  <div class="facing-pages">
    <div class="card stack">
      <Latin lines={@it.latin}/>
      if @it.passage is some(passage) { <Standing passage={passage} today={@it.today}/> }
    </div>
    <NoteForms work_id={work_id} study={@it}/>
  </div>
}

view Standing(passage: Passage, today: Date) {
  <div class="row standing">
    if passage.holder is not none or passage.progress is not :read {
      <HolderName holder={passage.holder}/>
    }
    <When passage={passage} today={today}/>
    <span class="end"><TurnButton passage={passage}/></span>
  </div>
}

// The slash makes it the same draft at each of the passage's addresses.
fn draft_name(work_id: Int, line: Int) -> Text { "/notes/{work_id}/{line}" }

// After a new division, unsaved words may be on a line that has no other reason for a form.
view NoteForms(work_id: Int, study: Study) {
  var last_used: Int? = none  // This line's form stays if its field is emptied.

  <div class="stack">
    for line in study.lines.first..=study.lines.last {
      saved = study.notes.first_where(note => note.line == line)
      if saved is not none or drafts.exists(draft_name(work_id, line)) or @last_used == line {
        <NoteForm
          work_id={work_id}
          note={LineNote { line, text: saved?.text else "" }}
          is_first={line == study.lines.first}
          on.use={@last_used = line}
        />
      }
    }
  </div>
}

view NoteForm(work_id: Int, note: LineNote, is_first: Bool, on.use) {
  var draft = Draft.of(note.text)

  <form
    class="card"
    edits={edit @draft}
    key={note.line}
    on.submit={
      await Server.notes.save(work_id, note.line, form)
      toasts.show("Your notes have been saved.", kind: :success)
    }
  >
    <div>
      <label>
        if is_first { "Your notes" } else { "Your notes from line {note.line}" }
        <textarea
          value={edit @draft}
          placeholder="A draft translation, hard words, questions to raise…"
          on.focus={on.use()}
        ></textarea>
      </label>
    </div>
    <drafts.Autosave name={draft_name(work_id, note.line)}/>
    <div class="row">
      <small class="private muted"><Icon name={icons.lock}/>"Only you can see these."</small>
      <button class="primary end">"Save"</button>
    </div>
  </form>
}
