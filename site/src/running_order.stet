// Who is likely to read what on one evening.
import icons { Icon }
import time { Date }
import widgets/dialog
import widgets/toasts
import ../../share/dates
import ../../src/circle { Holder }
import ../../src/programme { Agenda, Slot, Volunteer }
import ../../src/stand_ins
import ./passage_parts { HolderName, TurnButton }

// `is_coming` is true until the evening's day is over.
pub view RunningOrder(agenda: Agenda, is_coming: Bool, is_leader: Bool) {
  if agenda.slots.is_empty() { return }
  <ol class="order">
    for slot in agenda.slots key slot.passage.lines.first {
      <li class.mine={slot.passage.holder?.is_me == true}>
        <span class="numbers">{slot.lines.numbers()}</span>
        <span class="opening" lang="la">{slot.opening}</span>
        <span class="reader">
          if slot.passage.holder is none and is_coming {
            <TurnButton passage={slot.passage}/>
          } else {
            <HolderName holder={slot.passage.holder}/>
          }
        </span>
        if slot.is_holder_away and slot.passage.holder is some(holder) {
          <span class="cover">
            if slot.stand_in is some(volunteer) {
              <span class="badge success">"{volunteer.name} for {holder.name}"</span>
              if is_leader {
                <RemoveButton slot={slot} date={agenda.date} volunteer={volunteer}/>
              }
            } else {
              <span class="badge warning"><Icon name={icons.triangle_alert}/>"Away"</span>
              if is_coming and not agenda.am_away {
                <StandInButton slot={slot} date={agenda.date} holder={holder}/>
              }
            }
          </span>
        }
      </li>
    }
  </ol>
}

view StandInButton(slot: Slot, date: Date, holder: Holder) {
  <button
    class="small"
    aria-label="Stand in for {slot.lines.words()} on {dates.long(date)}"
    on.click={
      await Server.stand_ins.volunteer(date, holder.turn)
      toasts.show("You're standing in for {holder.name}.", kind: :success)
    }
  >
    "Stand in"
  </button>
}

view RemoveButton(slot: Slot, date: Date, volunteer: Volunteer) {
  action remove(shown: Volunteer) {
    skip if running

    is_sure = await dialog.confirm(
      "Remove {shown.name} as the stand-in for {slot.lines.words()}?",
      accept: "Remove",
      is_destructive: true,
    )
    if is_sure { await Server.stand_ins.end(shown.id, date) }
  }

  <button
    class="ghost small"
    aria-label="Remove the stand-in for {slot.lines.words()} on {dates.long(date)}"
    on.click={remove(volunteer)}
  >
    "Remove…"
  </button>
}
