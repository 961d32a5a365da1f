// The whole text.
import ../../src/account
import ../../src/reader
import ./latin { Latin }
import ./layout { Shell }
import ./passage_parts { HolderName, TurnButton }

view TextScreen() at "/text" in Shell {
  live found = await Server.reader.whole_text()
  live me = await Server.account.me()

  <title>"The text"</title>
  if @found is some(text) {
    <header>
      <h1>{text.title}</h1>
      if @me.is_leader { <a class="button" href="/text/divide">"Divide"</a> }
    </header>
    for it in text.passages key it.passage.lines.first {
      <article class="passage">
        <h3>{it.passage.lines.title()}</h3>
        <HolderName holder={it.passage.holder}/>
        <TurnButton passage={it.passage} is_leader={@me.is_leader}/>
        <Latin lines={it.latin}/>
      </article>
    }
  } else {
    <p class="empty">"The circle has no text yet."</p>
    if @me.is_leader { <a class="button primary" href="/text/new">"Add a text"</a> }
  }
}

view Home() at "/" in Shell {
  live found = await Server.reader.whole_text()

  <h1>{@found?.title else "My lines"}</h1>
}
