// Compares moves, their mail and the reminders with a plain model, and races them.
import tasks
import server/scenarios { TestClient, checkpoint, kill, start, wait }
import ../share/dates
import ./absences
import ./account { signed_in }
import ./evenings { Series }
import ./fixtures { HeadStart, add_aeneid, circle_with_evenings, is_done, march, skip_to }
import ./main { play }
import ./people { invited }
import ./programme
import ./readings

type Nth = Int where 0 <= it <= 2
type DaysAhead = Int where -1 <= it <= 6

// The ticks are Ann's.
type Step =
  | move(Nth, DaysAhead)
  | tick(Nth, is_away: Bool)
  | call_off(Nth)
  | list(DaysAhead)
  | call_off_and_list(Nth)
  | next_day
  | restart

type Steps = List<Step> where 8 <= it.size <= 24

data Meeting { day: Int, remark: Text, is_ann_reminded: Bool = false }

// It's always after 09:00.
data Model {
  today: Int = 1,
  meetings: List<Meeting> = [],
  ticks: Set<Int> = Set(),
  moves: Int = 0,
  reminders: List<Int> = [],  // the day that each of Ann's gave
}

fn take_step(edit model: Model, leader: TestClient, ann: TestClient, step: Step) {
  match step {
    :move(nth, ahead) => {
      (day, new_day) = (day_of(model, nth) else return, model.today + ahead)
      is_free = ahead >= 0 and not model.meetings.any(it => it.day == new_day)
      expect is_done(leader.post_call(Server.evenings.move(march(day), march(new_day)))) == is_free
      if not is_free { return }
      model.meetings[nth].day = new_day
      model.moves += 1
    }
    :tick(nth, is_away) => {
      day = day_of(model, nth) else return
      if day < model.today { return }
      ann.send(Server.absences.set_away(march(day), is_away))
      if is_away { model.ticks.add(day) } else { _ = model.ticks.swap_remove(day) }
    }
    :call_off(nth) => if nth < model.meetings.size and model.meetings.size > 2 {
      leader.send(Server.evenings.call_off(march(model.meetings.remove(nth).day)))
    }
    :list(ahead) => {
      day = model.today + ahead
      if model.meetings.size > 3 or model.meetings.any(it => it.day == day) { return }
      model.meetings.push(list(leader, day))
    }
    :call_off_and_list(nth) => {
      day = day_of(model, nth) else return
      leader.send(Server.evenings.call_off(march(day)))
      model.meetings[nth] = list(leader, day)
    }
    :next_day => if model.today < 25 {
      model.today += 1
      skip_to("03-{model.today.zero_pad(2)}T07:00")
      (day, ticks) = (model.today + 3, copy model.ticks)
      for i in 0..model.meetings.size {
        if model.meetings[i].day == day
            and not model.meetings[i].is_ann_reminded
            and not ticks.has(day) {
          model.meetings[i].is_ann_reminded = true
          model.reminders.push(day)
        }
      }
    }
    :restart => {
      kill()
      start([])
    }
  }
}

fn list(leader: TestClient, day: Int) -> Meeting {
  remark: Text = "Room {day}"
  _ = leader.send(Server.evenings.add(Series { first: march(day), count: 1, remark }))
  Meeting { day, remark }
}

fn day_of(model: Model, nth: Int) -> Int? { model.meetings.get(nth)?.day }

test "the evenings, the ticks and Ann's mail are as a plain model has them" (steps: Steps)
    with scenarios {
  set_time_limit(5m)
  play(() => {
    (leader, ann) = (signed_in("leader"), invited("Ann").0)
    add_aeneid(leader)
    var model = Model {}
    for day in 5..=7 { model.meetings.push(list(leader, day)) }

    since = checkpoint()
    for step in [Step.next_day] + steps + List.filled(3, Step.next_day) {
      take_step(edit model, leader, ann, step)
      wait(20s)
      expect ann.send(Server.programme.all()).coming
          .map(it => (Int(it.date.day), Text(it.remark), it.am_away))
        == model.meetings.map(it => (it.day, copy it.remark, model.ticks.has(it.day))).sorted()
      subjects = since.outgoing_calls("MAIL ann@").map(call => call.header("subject"))
      expect subjects.count(it => it.contains("March has moved to")) == model.moves
      expect subjects.filter(it => it.starts_with("Your lines on"))
        == model.reminders.map(day => Text("Your lines on {dates.long(march(day))}"))
    }
  })
}

// Each of these clashes with moving 4 March to the 9th.
type Rival = same_evening | same_date | record | list

test "of a move and a rival change at once, just one is made" (
  head_starts: [HeadStart; 2],
  rival: Rival,
) with scenarios {
  set_time_limit(5m)
  play(() => {
    (leader, lea) = (circle_with_evenings().leader, invited("Lea", :leader).0)
    skip_to("03-04T18:00")
    since = checkpoint()
    (mine, hers) = tasks.all(
      () => {
        wait(1ms * head_starts[0])
        leader.post_call(Server.evenings.move(march(4), march(9)))
      },
      () => {
        wait(1ms * head_starts[1])
        match rival {
          :same_evening => lea.post_call(Server.evenings.move(march(4), march(10)))
          :same_date => lea.post_call(Server.evenings.move(march(11), march(9)))
          :record => lea.post_call(Server.readings.record(1, march(4), 10))
          :list => lea.post_call(Server.evenings.add(Series { first: march(9), count: 1 }))
        }
      },
    )

    expect is_done(mine) != is_done(hers)
    (days, mails): (List<Int>, Int) = match rival {
      _ if is_done(mine) => ([9, 11, 18, 25], 1)
      :same_evening => ([10, 11, 18, 25], 1)
      :same_date => ([4, 9, 18, 25], 1)
      :record => ([11, 18, 25], 0)
      :list => ([4, 9, 11, 18, 25], 0)
    }

    wait(20s)
    expect leader.send(Server.programme.all()).coming.map(it => Int(it.date.day)) == days
    expect since.outgoing_calls("MAIL ann@").size == mails
  })
}
