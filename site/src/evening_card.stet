// One evening that hasn't been recorded yet.
import icons { Icon }
import time { Date }
import widgets/dialog
import widgets/menus
import ../../share/dates
import ../../src/absences
import ../../src/evenings
import ../../src/programme { Agenda }
import ./evening_forms { RemarkDialog }
import ./running_order { RunningOrder }

pub view EveningCard(agenda: Agenda, today: Date, is_leader: Bool, on.move) {
  <article class="card evening" class.missed={agenda.am_away} aria-label={dates.long(agenda.date)}>
    <DateTile date={agenda.date}/>
    <div class="heading">
      <h3>{dates.long(agenda.date)}</h3>
      <small class="muted">
        <i lang="la">{dates.roman(agenda.date)}</i>
        " · {dates.relative(agenda.date, today)}"
        if not agenda.remark.is_empty() { " · {agenda.remark}" }
      </small>
    </div>
    <div class="controls">
      if agenda.date >= today { <AwayBox agenda={agenda}/> }
      if is_leader { <EveningMenu agenda={agenda} on.move={on.move()}/> }
    </div>
    <div class="details">
      if agenda.lines is some(lines) {
        <div class="row">
          <strong class="forecast">{lines.title()}</strong>
          if agenda.date < today { <span class="badge">"Waiting for the leader's record"</span> }
        </div>
      }
      <RunningOrder agenda={agenda} is_coming={agenda.date >= today} is_leader={is_leader}/>
      if not agenda.away.is_empty() {
        <p class="away muted">"Away: {agenda.away.join(", ")}"</p>
      }
    </div>
  </article>
}

view DateTile(date: Date) {
  <div class="tile" aria-hidden="true">
    <span>{dates.short_month(date)}</span>
    <b>"{date.day}"</b>
  </div>
}

// The box shows what's being saved until the server replies, and goes back if that's refused.
view AwayBox(agenda: Agenda) {
  live is_away = Server.absences.set_away.pending_for(agenda.date)?.is_away else agenda.am_away

  <label>
    <input
      type="checkbox"
      aria-label="I'll be away on {dates.long(agenda.date)}"
      checked={@is_away}
      on.change={Server.absences.set_away(agenda.date, checked)}
    />
    "I'll be away"
  </label>
}

view EveningMenu(agenda: Agenda, on.move) {
  var is_editing = false

  action call_off() {
    skip if running

    is_sure = await dialog.confirm(
      "Call off {dates.long(agenda.date)}?",
      detail: "Its lines, and all that follow, will move to later evenings.",
      accept: "Call it off",
      is_destructive: true,
    )
    if is_sure { await Server.evenings.call_off(agenda.date) }
  }

  <menus.Menu class="ghost icon small" aria-label="Change {dates.long(agenda.date)}">
    view label() { <Icon name={icons.ellipsis}/> }
    <menus.MenuItem on.click={@is_editing = true}>"Time and place…"</menus.MenuItem>
    <menus.MenuItem on.click={on.move()}>"Move…"</menus.MenuItem>
    <menus.MenuItem on.click={call_off()}>"Call off…"</menus.MenuItem>
  </menus.Menu>
  if @is_editing {
    <RemarkDialog agenda={agenda} on.close={@is_editing = false}/>
  }
}
