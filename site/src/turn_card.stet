// One of my passages, with its forecast and any warning.
import icons { Icon }
import time { Date }
import ../../share/dates
import ../../src/circle { Passage }
import ./passage_parts { TurnButton }

pub view TurnCard(passage: Passage, today: Date) {
  <article class="card stack turn" class.clashing={not passage.my_clashes.is_empty()}>
    <p class="rubric">"Your {passage.lines.words()}"</p>
    <Forecast passage={passage} today={today}/>
    <blockquote lang="la">{passage.opening}</blockquote>
    <ClashWarning passage={passage}/>
    <div class="row"><TurnButton passage={passage}/></div>
  </article>
}

pub view Forecast(passage: Passage, today: Date) {
  <hgroup class="forecast">
    <h2>{headline(passage, today)}</h2>
    <p>{explanation(passage, today)}</p>
  </hgroup>
}

fn headline(passage: Passage, today: Date) -> Text {
  if passage.progress is :read { return "Already read" }
  date = next_date(passage, today) else return "After the listed evenings"
  if date < today { return "Was due on {dates.long(date)}" }
  if passage.progress is :begun {
    "Continues on {dates.long(date)}"
  } else {
    "Likely on {dates.long(date)}"
  }
}

// The first of its evenings that's still to come, or else the last that has passed.
fn next_date(passage: Passage, today: Date) -> Date? {
  if passage.dates.first_where(date => date >= today) is some(date) { return date }
  passage.dates.last()
}

fn explanation(passage: Passage, today: Date) -> Text {
  if passage.progress is :read { return "" }
  var sentences = List<Text>()
  match next_date(passage, today) {
    none => sentences.push("It will get a date when more evenings are listed.")
    some(date) if date < today => sentences.push("The leader hasn't recorded that evening yet.")
    some(date) => {
      sentences.push("That's {dates.relative(date, today)}.")
      if passage.dates.last() is some(last) and last > date {
        sentences.push("It may run on to {dates.short(last)}.")
      }
    }
  }

  if passage.as_early_as is some(date) {
    sentences.push("At our best recent pace, it could come on {dates.short(date)}.")
  }

  sentences.join(" ")
}

pub view ClashWarning(passage: Passage) {
  if passage.my_clashes.is_empty() { return }
  <p class="alert warning clash">
    <Icon name={icons.triangle_alert}/>
    <span>
      "You'll be away on {passage.my_clashes.map(date => dates.long(date)).join(" and ")}."
    </span>
  </p>
}
