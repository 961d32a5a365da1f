// The first screen: when my lines are likely to come up, and whether that's a problem.
import icons { Icon }
import time { Date }
import ../../share/dates
import ../../src/account
import ../../src/home { Overview }
import ../../src/programme { Agenda }
import ./layout { Shell }
import ./offer_cards { EndedOffers, OfferCard }
import ./pace_card { PaceCard }
import ./record_forms { RecordCard }
import ./ribbon { Ribbon }
import ./running_order { RunningOrder }
import ./turn_card { StandInCard, TurnCard }

view HomeScreen() at "/" in Shell {
  live me = await Server.account.me()
  live found = await Server.home.overview()

  <title>"My lines"</title>
  <header>
    <hgroup>
      <h1><span lang="la">"Salve"</span> ", {@me.name}"</h1>
      if @found is some(it) {
        <p>"{it.title} · {it.lines_read} of {it.lines.size().with_noun("line", "lines")} read"</p>
      }
    </hgroup>
  </header>
  if @found is some(overview) {
    <Dashboard overview={overview} is_leader={@me.is_leader}/>
  } else if @me.is_leader {
    <FirstSteps/>
  } else {
    <p class="empty">
      "The leader hasn't added a text yet. Meanwhile, you can mark the evenings that you'll miss."
    </p>
  }
}

view Dashboard(overview: Overview, is_leader: Bool) {
  <Ribbon passages={overview.passages} lines={overview.lines} lines_read={overview.lines_read}/>
  <div class="with-aside">
    <div class="stack">
      if overview.due is some(due) { <RecordCard key={(due.work_id, due.date)} due={due}/> }
      for offer in overview.offers.open { <OfferCard offer={offer} today={overview.today}/> }
      for turn in overview.mine {
        offers = overview.offers.open.filter(it => it.give.lines == turn.passage.lines)
        <TurnCard turn={turn} offers={offers} today={overview.today}/>
      }
      for standing in overview.standing_in {
        <StandInCard standing={standing} today={overview.today}/>
      }
      if overview.mine.is_empty() and overview.standing_in.is_empty() {
        <NoTurns overview={overview} is_leader={is_leader}/>
      }
      if not overview.offers.ended.is_empty() { <EndedOffers ended={overview.offers.ended}/> }
    </div>
    <aside class="stack">
      <NextEvening found={overview.next_evening} today={overview.today} is_leader={is_leader}/>
      <PaceCard report={overview.pace}/>
    </aside>
  </div>
}

view NoTurns(overview: Overview, is_leader: Bool) {
  <div class="empty">
    <Icon name={icons.book_open}/>
    if overview.lines_read < overview.lines.size() {
      <p>"You have no lines coming up."</p>
      <a class="button primary" href="/text?show=free">"Choose a passage"</a>
    } else {
      <p><i lang="la">"Finis."</i> " The circle has read the whole text."</p>
      if is_leader {
        <a class="button primary" href="/text/new">"Add the next text"</a>
      }
    }
  </div>
}

view NextEvening(found: Agenda?, today: Date, is_leader: Bool) {
  <div class="card stack next-evening">
    if found is some(agenda) {
      <hgroup>
        <h2>{dates.long(agenda.date)}</h2>
        <p>
          "The next evening is {dates.relative(agenda.date, today)}"
          if not agenda.remark.is_empty() { " · {agenda.remark}" }
        </p>
      </hgroup>
      <RunningOrder agenda={agenda} is_coming={true} is_leader={is_leader}/>
      if not agenda.away.is_empty() {
        <small class="muted">"Away: {agenda.away.join(", ")}"</small>
      }
    } else {
      <h2>"No coming evenings"</h2>
      <p class="muted">"Turns will get their dates once the leader lists some."</p>
      if is_leader { <a class="button" href="/evenings">"List the evenings"</a> }
    }
  </div>
}

view FirstSteps() {
  <div class="card stack">
    <h2>"Set up your circle"</h2>
    <ol class="stack">
      <li><a href="/account">"Say what you're called"</a> ", so that the others know you."</li>
      <li><a href="/text/new">"Paste a text"</a> ", and divide it into passages."</li>
      <li><a href="/evenings">"List the evenings"</a> " on which you'll meet."</li>
      <li><a href="/people">"Invite the members"</a> ", who then choose their own passages."</li>
    </ol>
  </div>
}
