// The whole text, with who holds each passage and where each evening is likely to begin.
import icons { Icon }
import time { Date }
import ../../share/dates
import ../../src/circle { Line, Passage }
import ../../src/reader { WholeText }
import ./latin { LatinLine }
import ./layout { Shell }
import ./passage_parts { HolderName, TurnButton, When }
import ../../src/account

table Showing | label: Str | if_none: Str {
  to_come     | "To come"  | "The whole text has been read. Euge!"
  free        | "Free"     | "Every passage has been taken."
  mine        | "Mine"     | "You have no passages in this text."
  everything  | "All"      | ""
}

fn Showing.includes(self, passage: Passage) -> Bool {
  match self {
    :to_come => passage.progress is not :read
    :free => passage.progress is not :read and passage.holder is none
    :mine => passage.holder?.is_me == true
    :everything => true
  }
}

view TextScreen(edit show: Showing = :to_come) at "/text" in Shell {
  live found = await Server.reader.whole_text()
  live me = await Server.account.me()

  <title>"The text"</title>
  if @found is some(text) {
    <TextHeader text={text} is_leader={@me.is_leader}/>
    <div class="row">
      <div class="segmented" role="group" aria-label="Passages to show">
        for choice in Showing.all {
          <button aria-pressed={choice == @show} on.click={@show = choice}>{choice.label}</button>
        }
      </div>
    </div>
    <Passages text={text} show={@show} is_leader={@me.is_leader}/>
  } else {
    <div class="empty">
      <p>"The circle has no text yet."</p>
      if @me.is_leader { <a class="button primary" href="/text/new">"Add a text"</a> }
    </div>
  }
}

view TextHeader(text: WholeText, is_leader: Bool) {
  live free = text.passages.count(it => Showing.free.includes(it.passage))

  <header>
    <hgroup>
      <h1>{text.title}</h1>
      <p>
        "{text.lines_read} of {text.lines.size().with_noun("line", "lines")} read · {@free.with_noun("passage", "passages")} free"
      </p>
    </hgroup>
    if is_leader {
      <a class="button ghost" href="/text/new"><Icon name={icons.library}/>"Change text"</a>
      <a class="button" href="/text/divide"><Icon name={icons.scissors}/>"Divide"</a>
    }
  </header>
}

view Passages(text: WholeText, show: Showing, is_leader: Bool) {
  live shown = text.passages.filter(it => show.includes(it.passage))
  live evening_starts = Map.of(text.forecast, stint => (Int(stint.lines.first), stint.date))

  if @shown.is_empty() {
    <p class="empty">{show.if_none}</p>
    return
  }
  <div class="page">
    for it in @shown key it.passage.lines.first {
      <article class="passage" class.mine={it.passage.holder?.is_me == true}>
        <Margin passage={it.passage} today={text.today} is_leader={is_leader}/>
        <div class="verses">
          for line in it.latin {
            if @evening_starts.get(line.number) is some(date) {
              <p class="evening-start"><span>{dates.short(date)}</span></p>
            }
            <LatinLine line={line} is_read={line.number < text.lines.first + text.lines_read}/>
          }
        </div>
      </article>
    }
  </div>
}

view Margin(passage: Passage, today: Date, is_leader: Bool) {
  <div class="margin">
    <h3><a href="/text/{passage.work_id}/{passage.lines.first}">{passage.lines.title()}</a></h3>
    <When passage={passage} today={today}/>
    <div class="row">
      if passage.holder is not none or passage.progress is not :read {
        <HolderName holder={passage.holder}/>
      }
      <TurnButton passage={passage} is_leader={is_leader}/>
    </div>
  </div>
}
