// Where a leader pastes a text.
import editing { Draft }
import router
import time { Date }
import ../../share/dates
import ../../share/pasted { PassageLength }
import ../../src/texts { NewText, Shelved }
import ./layout { Field, Shell }
import ../../src/programme

view NewTextScreen() at "/text/new" in Shell {
  live shelf = await Server.texts.shelf()
  live evenings = await Server.programme.all()
  live idle = await Server.texts.idle_evenings()

  // Midnight can add an idle evening, and saves nothing that the page would hear of.
  task follow_clock {
    loop {
      await sleep(1m)
      Server.refresh()
    }
  }

  <title>"Add a text"</title>
  <header>
    <hgroup>
      <h1>"Add a text"</h1>
      if @shelf.first_where(it => it.is_current) is some(current) {
        <p>
          "{current.title} will be set aside, with its reservations, until you take it up again."
        </p>
      }
    </hgroup>
  </header>
  if @evenings.due is some(due) {
    <p class="alert warning">
      <span>
        <a href="/evenings">"Record {dates.long(due.date)}"</a>
        " before you change the text, or that evening will count towards the next one."
      </span>
    </p>
  }
  <IdleEvenings idle={@idle}/>
  <div class="with-aside">
    <NewTextForm/>
    if not @shelf.is_empty() { <Shelf works={@shelf}/> }
  </div>
}

view IdleEvenings(idle: [Date]) {
  last = idle.last() else return
  others = idle[..idle.size - 1].map(date => dates.long(date)).join(", ")

  <p class="alert warning idle">
    <span>
      if not others.is_empty() { "{others} and " }
      "{dates.long(last)} will be called off when you add a text, or take up one with lines left. If the circle read on such an evening, list it again afterwards, and record it."
    </span>
  </p>
}

view Shelf(works: [Shelved]) {
  <aside class="card stack">
    <h2>"The shelf"</h2>
    <ul class="list shelf">
      for work in works {
        <li tabindex="-1">
          <div>{work.title} <small>"{work.lines_read} of {work.lines.size()} read"</small></div>
          if work.is_current {
            <span class="badge primary">"Reading now"</span>
          } else {
            <button
              class="small"
              aria-label="Take up {work.title}"
              on.click={
                await Server.texts.take_up(work.id)
                router.push("/text")
              }
            >
              "Take up"
            </button>
          }
        </li>
      }
    </ul>
  </aside>
}

view NewTextForm() {
  var draft = Draft<NewText>.blank()

  <form
    class="card"
    edits={edit @draft}
    key={1}
    on.submit={
      await Server.texts.add(form)
      router.push("/text/divide")
    }
  >
    <Field label="Title" value={edit @draft.title} placeholder="Vergil, Aeneid I" required/>
    <div>
      <label>
        "Latin"
        <textarea
          aria-label="Latin"
          lang="la"
          spellcheck="false"
          value={edit @draft.latin}
          required
        ></textarea>
        <small>
          "Put each verse, or each sentence of prose, on its own line. A blank line ends a passage, and line numbers at the right are dropped."
        </small>
      </label>
    </div>
    <div class="columns">
      <Field label="First line's number" type="number" value={edit @draft.first_line} required/>
      <Field label="Lines in a passage" type="number" value={edit @draft.passage_length} required/>
      <Field
        label="Likely lines an evening"
        type="number"
        value={edit @draft.expected_pace}
        required
      />
    </div>
    <footer>
      <output class="muted">{tally(@draft.latin.text(), @draft.passage_length.value())}</output>
      <button class="primary">"Start reading this text"</button>
    </footer>
  </form>
}

fn tally(latin: Str, passage_length: PassageLength?) -> Text {
  length = passage_length else return ""
  lines = pasted.lines_of(latin).size
  if lines == 0 { return "" }
  passages = pasted.breaks_in(latin, length).size + 1
  "{lines.with_noun("line", "lines")}, in {passages.with_noun("passage", "passages")}"
}
