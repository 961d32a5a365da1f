// Compares standing in with a plain model, over drawn changes and in races.
import calls { Edit }
import tasks
import server/scenarios { TestClient, checkpoint, wait }
import ./absences
import ./account { signed_in }
import ./evenings { Series }
import ./fixtures {
  Cast, HeadStart, add_aeneid, away, circle_with_evenings, five_from, holder_at, is_done, march,
  move, passage_at, reserve, skip_to, skip_to_day, turn_at, undo,
}
import ./home
import ./main { play }
import ./people { id_of }
import ./programme
import ./readings
import ./stand_ins
import ./swaps
import ./texts
import ./turns

// The leader takes the members' steps too, so this has one more case than `fixtures.Who`.
table Actor | title: Str {
  ann       | "Ann"
  bo        | "Bo"
  cy        | "Cy"
  leader    | "Leader"
}

type Week = Int where 0 <= it <= 1
type Nth = Int where 0 <= it <= 3  // one of the first four passages
type Length = Int where 1 <= it <= 14

type Step =
  | stand_in(Actor, Week, Nth)
  | end(Actor, Nth)
  | tick(Actor, Week, is_away: Bool)
  | give_back(Nth)
  | reserve(Actor, Nth)
  | swap(Nth, Nth)
  | leave_and_return(Actor)
  | call_off_and_list(Week)
  | move_and_back(Week)
  | set_aside_and_take_up
  | next_day
  | record(Length)
  | correct(Length)
  | undo

type Steps = List<Step> where 6 <= it.size <= 14

data Promise { day: Int, first: Int, member: Actor, holder: Actor }

data Model {
  today: Int = 4,
  holders: Map<Int, Actor> = Map(),  // by first line
  ticks: Set<(Int, Actor)> = Set(),
  promises: List<Promise> = [],
  readers: List<List<Actor?>> = [],  // of each line, for each recorded evening
  to_mail: List<Actor> = [],
}

fn day_of(week: Int) -> Int { 4 + 7 * week }
fn first_of(nth: Int) -> Int { 1 + 5 * nth }
fn Model.lines_read(self) -> Int { @readers.sum(evening => Int(evening.size)) }

fn Model.has_card(self, promise: Promise) -> Bool {
  promise.day >= day_of(@readers.size) and @lines_read() < promise.first + 4
}

fn Model.end_where(edit self, by: Actor, is_ended: fn(Promise) -> Bool) {
  for promise in @promises.filter(it => is_ended(it)) {
    if promise.member != by and promise.day >= @today and @has_card(promise) {
      @to_mail.push(promise.member)
    }
  }

  @promises.retain(it => not is_ended(it))
}

fn Model.reader_of(self, day: Int, line: Int) -> Actor? {
  first = line - (line - 1) % 5
  if @promises.first_where(it => it.day == day and it.first == first) is some(it) {
    return it.member
  }

  holder = try @holders.get(first)
  if @ticks.has((day, holder)) { none } else { holder }
}

// Makes the latest record this long.
fn Model.stop_after(edit self, length: Int) {
  var evening = @readers.pop() else never
  while evening.size > length { _ = evening.pop() }
  while evening.size < length {
    evening.push(@reader_of(day_of(@readers.size), @lines_read() + evening.size + 1))
  }

  @readers.push(evening)
}

fn take_step(edit model: Model, edit clients: List<TestClient>, step: Step) {
  leader = copy clients[Int(Actor.leader)]
  match step {
    :stand_in(who, week, nth) => {
      (day, first) = (day_of(week), first_of(nth))
      holder = copy model.holders.get(first) else return
      taken = model.promises.first_where(it => it.day == day and it.first == first)?.member
      is_open = taken is none
        and day >= model.today
        and passage_at(leader, first).dates.has(march(day))
        and model.ticks.has((day, holder))
        and not model.ticks.has((day, who))
      call = Server.stand_ins.volunteer(march(day), turn_at(leader, first))
      expect is_done(clients[Int(who)].post_call(call)) == (is_open or taken == who)
      if is_open {
        model.promises.push(Promise { day, first, member: who, holder })
      }
    }
    :end(who, nth) => {
      promise = copy model.promises.filter(it => model.has_card(it)).get(nth) else return
      cards = clients[Int(promise.member)].send(Server.home.overview())?.standing_in else never
      card = cards.first_where(
        it => (it.date.day, it.passage.lines.first) == (promise.day, promise.first)
      )
      may_end = who == promise.member or who is :leader
      expect is_done(clients[Int(who)].post_call(Server.stand_ins.end(card?.id else never)))
        == may_end
      if may_end { model.end_where(who, it => it == promise) }
    }
    :tick(who, week, is_away) => {
      day = day_of(week)
      if day < model.today { return }
      clients[Int(who)].send(Server.absences.set_away(march(day), is_away))
      if is_away { model.ticks.add((day, who)) } else { _ = model.ticks.swap_remove((day, who)) }
      model.end_where(
        who,
        it => it.day == day and who == if is_away { it.member } else { it.holder },
      )
    }
    :give_back(nth) => {
      first = first_of(nth)
      holder = copy model.holders.get(first) else return
      if not is_done(
        clients[Int(holder)].post_call(Server.turns.give_back(turn_at(leader, first)))
      ) {
        return
      }

      _ = model.holders.swap_remove(first)
      model.end_where(holder, it => it.first == first)
    }
    :reserve(who, nth) => {
      if is_done(clients[Int(who)].post_call(Server.turns.reserve(1, five_from(first_of(nth))))) {
        model.holders[first_of(nth)] = who
      }
    }
    :swap(one, other) => {
      (mine, theirs) = (first_of(one), first_of(other))
      asker = copy model.holders.get(mine) else return
      asked = copy model.holders.get(theirs) else return
      offer = clients[Int(asker)].post_call(
        Server.swaps.offer(turn_at(leader, mine), turn_at(leader, theirs), "")
      )
      if not is_done(offer) { return }
      clients[Int(asked)].send(Server.swaps.accept(offer.text_at("")))
      model.holders[mine] = asked
      model.holders[theirs] = asker
      model.end_where(asked, it => it.first == mine or it.first == theirs)
    }
    :leave_and_return(who) => {
      if who is :leader { return }
      for is_disabled in [true, false] {
        leader.send(Server.people.set_disabled(id_of(leader, who.name), is_disabled))
      }

      clients[Int(who)] = signed_in(who.name)
      lines_read = model.lines_read()
      model.holders.retain((first, holder) => holder != who or first + 4 <= lines_read)
      model.promises.retain(it => it.member != who)
      model.end_where(:leader, it => it.holder == who and it.first + 4 > lines_read)
    }
    :call_off_and_list(week) => {
      if week < model.readers.size { return }
      leader.send(Server.evenings.call_off(march(day_of(week))))
      _ = leader.send(Server.evenings.add(Series { first: march(day_of(week)), count: 1 }))
      model.end_where(:leader, it => it.day == day_of(week))
    }
    :move_and_back(week) => {
      day = day_of(week)
      if week < model.readers.size or day < model.today { return }
      move(leader, day, 30)
      move(leader, 30, day)
      model.end_where(:leader, it => it.day == day)
    }
    :set_aside_and_take_up => {
      add_aeneid(leader)
      leader.send(Server.texts.take_up(1))
      model.end_where(:leader, _ => true)
    }
    :next_day => if model.today < 12 {
      model.today = if model.today == 5 { 11 } else { model.today + 1 }
      skip_to_day(model.today)
    }
    :record(length) => {
      day = day_of(model.readers.size)
      if day > model.today { return }
      leader.send(Server.readings.record(1, march(day), model.lines_read() + length))
      model.readers.push([])
      model.stop_after(length)
    }
    :correct(length) => if not model.readers.is_empty() {
      was = model.lines_read()
      model.stop_after(length)
      day = day_of(model.readers.size - 1)
      _ = leader.send(Server.readings.correct(march(day), Edit.of(was, model.lines_read())))
    }
    :undo => if model.readers.pop() is some(evening) {
      read = model.lines_read()
      undo(leader, day_of(model.readers.size), read + 1, read + evening.size)
    }
  }
}

fn names_of(readers: [Actor?]) -> List<Text> {
  var names = List<Text>()
  for reader in readers {
    if reader is some(who) and not names.has(who.title) { names.push(who.title) }
  }

  names
}

// Ann and Bo hold the first four passages and are away, and three of those have stand-ins.
const opening: List<Step> = [
  :reserve(:ann, 0), :reserve(:bo, 1), :reserve(:ann, 2), :reserve(:bo, 3),
  :tick(:ann, 0, true), :tick(:bo, 0, true), :tick(:ann, 1, true), :tick(:bo, 1, true),
  :stand_in(:cy, 0, 0), :stand_in(:leader, 0, 1), :stand_in(:cy, 1, 2),
]

test "the cards, the mail and the readers are as a plain model has them" (steps: Steps)
    with scenarios {
  set_time_limit(5m)
  play(() => {
    Cast { leader, ann, bo, cy } = circle_with_evenings()
    var clients: List<TestClient> = [ann, bo, cy, copy leader], model = Model {}
    skip_to("03-04T09:00")
    for step in opening { take_step(edit model, edit clients, step) }
    since = checkpoint()
    for step in steps {
      take_step(edit model, edit clients, step)
      wait(5s)
      for who in Actor.all {
        cards = clients[Int(who)].send(Server.home.overview())?.standing_in else never
        promised = model.promises.filter(it => it.member == who and model.has_card(it))
        expect cards.map(it => (Int(it.date.day), Int(it.passage.lines.first), it.holder))
          == promised.map(it => (it.day, it.first, Text(it.holder.title))).sorted()
        expect since.outgoing_calls("MAIL {who.name}@")
            .count(it => it.contains("no longer standing"))
          == model.to_mail.count(it => it == who)
      }

      past = leader.send(Server.programme.all()).past.reversed()
      expect past.map(evening => evening.readers) == model.readers.map(it => names_of(it))
    }
  })
}

test "of two who press at once, one stands in, unless he has just ticked the evening" (
  head_starts: [HeadStart; 3],
  does_cy_tick: Bool,
) with scenarios {
  set_time_limit(5m)
  play(() => {
    Cast { leader, ann, bo, cy } = circle_with_evenings()
    call = Server.stand_ins.volunteer(march(4), reserve(bo, 1))
    away(bo, 4)
    (anns, cys, _) = tasks.all(
      () => {
        wait(1ms * head_starts[0])
        ann.post_call(call)
      },
      () => {
        wait(1ms * head_starts[1])
        cy.post_call(call)
      },
      () => {
        wait(1ms * head_starts[2])
        if does_cy_tick { away(cy, 4) }
      },
    )

    name = leader.send(Server.programme.all()).coming[0].slots[0].stand_in?.name
    if is_done(anns) {
      expect name == "Ann" and (does_cy_tick or cys.contains("Ann is already standing in."))
    } else {
      expect is_done(cys) and anns.contains("Cy is already standing in.")
      expect name == if does_cy_tick { none } else { some(Text("Cy")) }
    }

    expect holder_at(leader, 1) == "Bo"
  })
}
