// Who is likely to read what on one evening.
import icons { Icon }
import ../../src/programme { Agenda }
import ./passage_parts { HolderName, TurnButton }

pub view RunningOrder(agenda: Agenda, may_reserve: Bool) {
  if agenda.slots.is_empty() { return }
  <ol class="order">
    for slot in agenda.slots key slot.passage.lines.first {
      <li class.mine={slot.passage.holder?.is_me == true}>
        <span class="numbers">{slot.lines.numbers()}</span>
        <span class="opening" lang="la">{slot.opening}</span>
        <span class="reader">
          if slot.is_holder_away {
            <span class="badge warning"><Icon name={icons.triangle_alert}/>"Away"</span>
          }
          if slot.passage.holder is none and may_reserve {
            <TurnButton passage={slot.passage}/>
          } else {
            <HolderName holder={slot.passage.holder}/>
          }
        </span>
      </li>
    }
  </ol>
}
