// One of my passages, with its forecast and any warning, or one that I'm standing in for.
import icons { Icon }
import time { Date }
import ../../share/dates
import ../../src/circle { Passage }
import ../../src/home { MyTurn, StandingIn }
import ../../src/offers { Offer }
import ../../src/partners { Partner }
import ../../src/stand_ins
import ../../src/swaps
import ./passage_parts { likely_dates, TurnButton }
import ./swap_dialog { SwapDialog }

// `offers` has the open ones in which I'd give this passage, whoever asked.
pub view TurnCard(turn: MyTurn, offers: [Offer], today: Date) {
  live passage = turn.passage
  live is_clashing = not @passage.my_clashes.is_empty()
  var is_swapping = false

  <article class="card stack turn" class.clashing={@is_clashing}>
    <p class="rubric">"Your {@passage.lines.words()}"</p>
    <Forecast passage={@passage} today={today}/>
    <blockquote lang="la">{@passage.opening}</blockquote>
    <ClashWarning passage={@passage}/>
    for cover in turn.covers {
      <p class="alert success cover">
        <Icon name={icons.user_check}/>
        <span>"{cover.name} will stand in on {dates.long(cover.date)}."</span>
      </p>
    }
    if advice_for(turn, offers) is some(advice) {
      <Remedy advice={advice} turn={turn.number} today={today}/>
    }
    <div class="row">
      <PrepareLink passage={@passage}/>
      if @passage.progress is :unread {
        <button
          class="small"
          aria-label="Swap {@passage.lines.words()}"
          on.click={@is_swapping = true}
        >
          <Icon name={icons.arrow_left_right}/>
          "Swap…"
        </button>
      }
      <TurnButton passage={@passage}/>
    </div>
    if @is_swapping {
      <SwapDialog
        turn={turn.number}
        lines={@passage.lines}
        today={today}
        on.close={@is_swapping = false}
      />
    }
  </article>
}

pub view StandInCard(standing: StandingIn, today: Date) {
  live passage = standing.passage

  <article class="card stack turn standing-in">
    <p class="rubric">"Standing in for {standing.holder}"</p>
    <hgroup class="forecast">
      <h2>"{@passage.lines.title()} on {dates.long(standing.date)}"</h2>
      <p>
        if not @passage.dates.has(standing.date) {
          "Not likely to come up that evening."
        } else if standing.date < today {
          "The leader hasn't recorded that evening yet."
        } else {
          "That's {dates.relative(standing.date, today)}."
        }
      </p>
    </hgroup>
    <blockquote lang="la">{@passage.opening}</blockquote>
    <div class="row">
      <PrepareLink passage={@passage}/>
      <button
        class="ghost small"
        aria-label="Step down from {@passage.lines.words()} on {dates.long(standing.date)}"
        on.click={await Server.stand_ins.end(standing.id, standing.date)}
      >
        "Step down"
      </button>
    </div>
  </article>
}

view PrepareLink(passage: Passage) {
  <a
    class="button small"
    href="/text/{passage.work_id}/{passage.lines.first}"
    aria-label="Prepare {passage.lines.words()}"
  >
    <Icon name={icons.pen_line}/>
    "Prepare"
  </a>
}

// What a member can do about a turn that they'll miss.
type Advice = ask(Partner) | accept(Offer) | give_back_the_rest | choose_other_lines

// This is none if I'm not warned, or have already asked for lines that I won't miss.
fn advice_for(turn: MyTurn, offers: [Offer]) -> Advice? {
  if turn.passage.my_clashes.is_empty() { return none }
  helpful = offers.filter(it => it.get.my_clashes.is_empty())
  if helpful.any(it => it.is_mine) { return none }
  if turn.suggestion is some(partner) { return :ask(partner) }
  if helpful.first_where(it => not it.is_mine) is some(offer) { return :accept(offer) }
  if turn.passage.progress is :begun { :give_back_the_rest } else { :choose_other_lines }
}

view Remedy(advice: Advice, turn: Int, today: Date) {
  <div class="remedy">
    match advice {
      :ask(partner) => {
        theirs: Text = "{partner.passage.lines.words()} ({likely_dates(partner.passage, today)})"
        <p>
          "{partner.name} has {theirs}, and will be there for yours."
          if partner.helps_them { " It would save them from an absence too." }
        </p>
        <button class="primary" on.click={_ = await Server.swaps.offer(turn, partner.turn, "")}>
          "Ask {partner.name} to swap"
        </button>
      }
      :accept(offer) => {
        offered: Text = "{offer.get.lines.words()} ({likely_dates(offer.get, today)})"
        <p>"{offer.other} has offered you {offered} for these. You can accept that above."</p>
      }
      :give_back_the_rest => {
        <p>"A passage that's been begun can't be swapped, but you can give the rest back."</p>
      }
      :choose_other_lines => {
        <p>
          "No swap would suit both sides just now. You could give these lines back and "
          <a href="/text?show=free">"choose free ones"</a>
          "."
        </p>
      }
    }
  </div>
}

view Forecast(passage: Passage, today: Date) {
  <hgroup class="forecast">
    <h2>{headline(passage, today)}</h2>
    <p>{explanation(passage, today)}</p>
  </hgroup>
}

fn headline(passage: Passage, today: Date) -> Text {
  date = next_date(passage, today) else return "After the listed evenings"
  if date < today { return "Was due on {dates.long(date)}" }
  if passage.progress is :begun {
    "Continues on {dates.long(date)}"
  } else {
    "Likely on {dates.long(date)}"
  }
}

// The first of its evenings that's still to come, or else the last that has passed.
fn next_date(passage: Passage, today: Date) -> Date? {
  if passage.dates.first_where(date => date >= today) is some(date) { return date }
  passage.dates.last()
}

fn explanation(passage: Passage, today: Date) -> Text {
  var sentences = List<Text>()
  match next_date(passage, today) {
    none => sentences.push("It will get a date when more evenings are listed.")
    some(date) if date < today => sentences.push("The leader hasn't recorded that evening yet.")
    some(date) => {
      sentences.push("That's {dates.relative(date, today)}.")
      if passage.dates.last() is some(last) and last > date {
        sentences.push("It may run on to {dates.short(last)}.")
      }
    }
  }

  if passage.as_early_as is some(date) {
    sentences.push("At our best recent pace, it could come on {dates.short(date)}.")
  }

  sentences.join(" ")
}

view ClashWarning(passage: Passage) {
  if passage.my_clashes.is_empty() { return }
  <p class="alert warning clash">
    <Icon name={icons.triangle_alert}/>
    <span>
      "You'll be away on {passage.my_clashes.map(date => dates.long(date)).join(" and ")}."
    </span>
  </p>
}
