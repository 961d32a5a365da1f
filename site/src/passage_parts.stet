// The parts of a passage that several screens show.
import avatar { Avatar }
import icons { Icon }
import time { Date }
import widgets/dialog
import widgets/toasts
import ../../share/dates
import ../../src/circle { Holder, Passage }
import ../../src/turns

pub view HolderName(holder: Holder?) {
  <span class="holder">
    if holder is some(it) {
      <Avatar name={it.name} aria-hidden="true"/>
      <span class="holder-name">
        if it.is_me { "You" } else { {it.name} }
      </span>
    } else {
      <span class="holder-name muted">"Free"</span>
    }
  </span>
}

// When a passage is likely to come up, in a few words.
pub fn likely_dates(passage: Passage, today: Date) -> Text {
  if passage.progress is :read { return "Read" }
  first = passage.dates.first() else return "After the listed evenings"
  last = passage.dates.last() else first
  if last < today { return "Was due {dates.short(last)}" }
  range: Text = match passage.dates.size {
    1 => dates.short(first)
    2 => "{dates.short(first)} and {dates.short(last)}"
    else => "{dates.short(first)} to {dates.short(last)}"
  }

  if passage.progress is :begun { "Continues {range}" } else { range }
}

pub view When(passage: Passage, today: Date) {
  <p class="when">
    <span class="dates">{likely_dates(passage, today)}</span>
    if passage.holder is some(holder) {
      if holder.is_away {
        <span class="badge warning">
          <Icon name={icons.triangle_alert}/>
          if holder.is_me { "You're away" } else { "Away" }
        </span>
      }
    } else if not passage.my_clashes.is_empty() {
      <span class="badge warning">"You're away"</span>
    }
  </p>
}

// Reserves the passage or gives it back, whichever this member can do.
pub view TurnButton(passage: Passage, is_leader: Bool = false) {
  live words = passage.lines.words()

  action give_up(holder: Holder) {
    skip if running

    is_sure = await dialog.confirm(
      if holder.is_me { "Give back {@words}?" } else { "Take {@words} from {holder.name}?" },
      detail: "Anyone will then be able to reserve the passage.",
      accept: if holder.is_me { "Give it back" } else { "Free it" },
      is_destructive: true,
    )
    if is_sure { await Server.turns.give_back(holder.turn) }
  }

  if passage.progress is :read { return }
  match passage.holder {
    none => <button
      class="small"
      aria-label="Reserve {@words}"
      on.click={
        await Server.turns.reserve(passage.work_id, passage.lines)
        toasts.show("You've reserved {@words}.", kind: :success)
      }
    >
      "Reserve"
    </button>
    some(holder) if holder.is_me => <button
      class="ghost small"
      aria-label="Give back {@words}"
      on.click={give_up(holder)}
    >
      "Give back"
    </button>
    some(holder) => if is_leader {
      <button class="ghost small" aria-label="Free {@words}" on.click={give_up(holder)}>
        "Free…"
      </button>
    }
  }
}
