// All of a member's notes, including those on earlier texts.
import ../../src/notes
import ./layout { Shell }

view NotebookScreen() at "/notes" in Shell {
  live entries = await Server.notes.mine()

  <title>"My notes"</title>
  <header>
    <hgroup><h1>"My notes"</h1><p>"Only you can see these."</p></hgroup>
  </header>
  if @entries.is_empty() {
    <p class="empty">"Open any passage of the text to write notes on it."</p>
  }
  for entry in @entries key (entry.work_id, entry.line) {
    <article class="card stack">
      <h3>
        <a href="/text/{entry.work_id}/{entry.line}">"{entry.title}, from line {entry.line}"</a>
      </h3>
      <i lang="la" class="muted">{entry.latin}</i>
      <p class="note">{entry.text}</p>
    </article>
  }
}
