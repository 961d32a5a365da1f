// The parts of a passage that several screens show.
import avatar { Avatar }
import widgets/dialog
import widgets/toasts
import ../../src/circle { Holder, Passage }
import ../../src/turns

pub view HolderName(holder: Holder?) {
  <span class="holder">
    if holder is some(it) {
      <Avatar name={it.name} aria-hidden="true"/>
      <span class="holder-name">
        if it.is_me { "You" } else { {it.name} }
      </span>
    } else {
      <span class="holder-name muted">"Free"</span>
    }
  </span>
}

// Reserves the passage or gives it back, whichever this member can do.
pub view TurnButton(passage: Passage, is_leader: Bool = false) {
  live words = passage.lines.words()

  action free_for_others(holder: Holder) {
    skip if running

    question: Text = "Take {@words} from {holder.name}?"
    detail = "Anyone will then be able to reserve the passage."
    if await dialog.confirm(question, detail: detail, accept: "Free it", is_destructive: true) {
      await Server.turns.give_back(holder.turn)
    }
  }

  if passage.progress is :read { return }
  match passage.holder {
    none => <button
      class="small"
      aria-label="Reserve {@words}"
      on.click={
        await Server.turns.reserve(passage.work_id, passage.lines)
        toasts.show("You've reserved {@words}.", kind: :success)
      }
    >
      "Reserve"
    </button>
    some(holder) if holder.is_me => <button
      class="ghost small"
      aria-label="Give back {@words}"
      on.click={
        await Server.turns.give_back(holder.turn)
        toasts.show("You've given back {@words}.")
      }
    >
      "Give back"
    </button>
    some(holder) => if is_leader {
      <button class="ghost small" aria-label="Free {@words}" on.click={free_for_others(holder)}>
        "Free…"
      </button>
    }
  }
}
