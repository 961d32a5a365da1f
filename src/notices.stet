// Decides who should get mail about a change. A notice is saved in the change that causes it, so a
// crash can't lose it. notice_mail.stet writes and sends the mail.
import json { Json }
import time { Date }
import server/jobs
import server/saved_state { Tx }
import ../share/span { LineNumber }
import ./access
import ./circle
import ./state { State, Swap, Turn }

pub type News =
  | drifted(turn: Int)
  | offered(swap_id: Text)
  | answered(swap_id: Text)
  | stood_down(date: Date, work_id: Int, first: LineNumber, last: LineNumber, holder: Text)
  | moved(date: Date, new_date: Date, remark: Text)

pub News is Json

// It has ids, so that what's sent is true when it's sent. The rest is for rows that may have gone.
pub data Notice { member_id: Text, news: News }

pub Notice is Json { is_saved = true }

pub data Notices {}

pub Notices is jobs.Queue {
  name = "notices"
  Value = Notice
}

fn tell(edit tx: Tx, member_id: Str, news: News) {
  Notices {}.add(edit tx, member_id, Notice { member_id, news })
}

pub fn tell_of_offer(edit tx: Tx, id: Str, swap: Swap) {
  tell(edit tx, swap.wanted.holder, :offered(Text(id)))
}

pub fn tell_of_answer(edit tx: Tx, id: Str, swap: Swap) {
  tell(edit tx, swap.offered.holder, :answered(Text(id)))
}

pub fn tell_of_move(db: State, edit tx: Tx, date: Date, new_date: Date, remark: Str) {
  for id in access.recipients(db, tx) {
    if id != tx.user_id { tell(edit tx, id, :moved(date, new_date, Text(remark))) }
  }
}

// This runs for every change. A stand-in who ends it themselves, in whatever way, knows already.
pub fn tell_of_stand_downs(before: State, after: State, edit tx: Tx) {
  for (post, was) in before.stand_ins.all().to_list() {
    if after.stand_ins.has(post) or was.member == tx.user_id { continue }
    has_left = tx.members.get(was.member)?.disabled == true
    if has_left or not before.is_outstanding(post.0, was) { continue }
    Turn { work_id, lines, holder, .. } = was.turn
    tell(edit tx, was.member, :stood_down(post.0, work_id, lines.first, lines.last, holder))
  }
}

// This runs for every change. A member who marks an absence, reserves a passage or accepts a swap
// sees any warning on the spot. It's a change to the forecast that needs mail, or a passage that
// comes by someone else's answer.
pub fn tell_of_drift(before: State, after: State, edit tx: Tx) {
  caller_id = copy tx.user_id
  gives_to_another = not after.turns.all_changes(before.turns, (_, _, turn) => {
    turn is none or turn?.holder == caller_id
  })

  if not may_move_forecast(before, after) and not gives_to_another { return }

  shared = circle.load(after, tx.now) else return
  earlier = circle.load(before, tx.now)
  for _, turn in shared.turns {
    has_seen_it = turn.holder == caller_id or before.turns.get(turn.place()) == turn
    known: List<Date> = if has_seen_it and earlier is some(it) and it.work_id == shared.work_id {
      it.clashes(turn.lines, turn.holder)
    } else {
      []
    }

    if shared.clashes(turn.lines, turn.holder).any(date => not known.has(date)) {
      tell(edit tx, turn.holder, :drifted(turn.number))
    }
  }
}

// Recording an evening changes its work too.
fn may_move_forecast(before: State, after: State) -> Bool {
  before.current_work != after.current_work
    or not after.works.all_changes(before.works, (_, _, _) => false)
    or not after.evenings.all_changes(before.evenings, (_, _, _) => false)
}
