// The circle's evenings, where members mark the ones that they'll miss.
import icons { Icon }
import time { Date }
import ../../src/programme
import ./evening_card { EveningCard }
import ./evening_forms { AddEveningsDialog, MoveDialog }
import ./layout { Shell }
import ./past_evenings { PastEvenings }
import ./record_forms { RecordCard }
import ./pace_card { PaceCard }

view EveningsScreen() at "/evenings" in Shell {
  live all = await Server.programme.all()
  var is_adding = false

  // This isn't the card's, so a refusal can still be read if someone else's change removes that.
  var moving: Date? = none

  <title>"Evenings"</title>
  <header>
    <hgroup>
      <h1>"Evenings"</h1>
      <p>"Tick the ones that you'll miss, and you'll be warned if your turn drifts onto one."</p>
    </hgroup>
    if @all.is_leader {
      <button on.click={@is_adding = true}><Icon name={icons.calendar_plus}/>"Add evenings"</button>
    }
  </header>
  if @is_adding {
    latest = if @all.coming.is_empty() { @all.past.first()?.date } else { @all.coming.last()?.date }
    <AddEveningsDialog today={@all.today} latest={latest} on.close={@is_adding = false}/>
  }
  if @moving is some(date) { <MoveDialog date={date} on.close={@moving = none}/> }
  <div class="with-aside">
    <div class="stack">
      if @all.due is some(due) { <RecordCard key={(due.work_id, due.date)} due={due}/> }
      if @all.coming.is_empty() {
        <p class="empty">"No coming evenings have been listed."</p>
      }
      for agenda in @all.coming {
        <EveningCard
          agenda={agenda}
          today={@all.today}
          is_leader={@all.is_leader}
          on.move={@moving = agenda.date}
        />
      }
    </div>
    <aside class="stack">
      if @all.pace is some(report) { <PaceCard report={report} may_change={@all.is_leader}/> }
      if not @all.past.is_empty() {
        <PastEvenings past={@all.past} is_leader={@all.is_leader}/>
      }
    </aside>
  </div>
}
