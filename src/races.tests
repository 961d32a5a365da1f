// Several members act on the same three passages at once. Whatever they're told, and whatever is
// left at the end, has to be what a plain model gives for some order of their calls.
import concurrency_check { Call, Timing }
import tasks
import server/scenarios { Reply, TestClient }
import ./fixtures { Cast, Who, circle_with_evenings, five_from, holder_at, march, reserve, skip_to }
import ./main { play }
import ./programme
import ./readings
import ./swaps
import ./turns

// Ann starts with lines 6 to 10, Bo with 11 to 15 and Cy with 16 to 20.
fn first_of(who: Who) -> Int { 6 + 5 * Int(who) }

// These are open at the start. Each shares a passage with both of the others.
table Offer | asker: Who | asked: Who {
  ann_to_bo | :ann       | :bo
  ann_to_cy | :ann       | :cy
  cy_to_bo  | :cy        | :bo
}

table Stop   | line: Int {
  before_all | 5
  in_anns    | 8
  after_bos  | 15
}

type Act =
  | accept(Offer)
  | decline(Offer)
  | withdraw(Offer)
  | give_back(Who)
  | reserve(Who, passage_of: Who)
  | record(Stop)

type Acts = List<Act> where 1 <= it.size <= 3

// What a caller does, and the look that's taken when they've all finished.
type Step = act(Act) | look(holders: List<Text>, readers: List<Text>)

type Status = open | accepted | ended

data Model {
  holders: List<Text> = ["Ann", "Bo", "Cy"],  // "" for a free passage
  has_moved: List<Bool> = [false, false, false],
  offers: List<Status> = [:open, :open, :open],
  lines_read: Int = 0,
  readers: List<Text> = [],
}

fn Model.hand(edit self, passage: Who, holder: Str) {
  @holders[Int(passage)] = Text(holder)
  @has_moved[Int(passage)] = true
}

// Returns whether the server should allow it.
fn Model.apply(edit self, act: Act) -> Bool {
  match act {
    :accept(offer) => {
      if @offers[Int(offer)] is not :open { return @offers[Int(offer)] is :accepted }
      for side in [offer.asker, offer.asked] {
        if @has_moved[Int(side)] or first_of(side) <= @lines_read { return false }
      }

      @hand(offer.asker, offer.asked.title)
      @hand(offer.asked, offer.asker.title)
      @offers[Int(offer)] = :accepted
    }
    :decline(offer) | :withdraw(offer) => {
      if @offers[Int(offer)] is not :open { return false }
      @offers[Int(offer)] = :ended
    }
    :give_back(who) => {
      if @has_moved[Int(who)] or first_of(who) + 4 <= @lines_read { return false }
      @hand(who, "")
    }
    :reserve(who, passage) => {
      if first_of(passage) + 4 <= @lines_read { return false }
      if @holders[Int(passage)] != "" { return @holders[Int(passage)] == who.title }
      @hand(passage, who.title)
    }
    :record(stop) => {
      if @lines_read > 0 { return false }
      @lines_read = stop.line
      for passage in Who.all {
        holder = copy @holders[Int(passage)]
        if first_of(passage) <= stop.line and holder != "" and not @readers.has(holder) {
          @readers.push(holder)
        }
      }
    }
  }

  true
}

fn fits(edit model: Model, call: Call<Step, Bool>) -> Bool {
  match call.request {
    :act(act) => call.result == model.apply(act)
    :look(holders, readers) => model.holders == holders and model.readers == readers
  }
}

data Scene { leader: TestClient, members: List<TestClient>, turns: List<Int>, offers: List<Text> }

fn set_up() -> Scene {
  Cast { leader, ann, bo, cy } = circle_with_evenings()
  members: List<TestClient> = [ann, bo, cy]
  numbers = Who.all.map(who => reserve(members[Int(who)], first_of(who)))
  offers = Offer.all.map(offer => {
    (mine, theirs) = (numbers[Int(offer.asker)], numbers[Int(offer.asked)])
    members[Int(offer.asker)].send(Server.swaps.offer(mine, theirs, ""))
  })

  skip_to("03-04T09:00")
  Scene { leader, members, turns: numbers, offers }
}

fn Scene.send(self, act: Act) -> Reply {
  match act {
    :accept(it) => @members[Int(it.asked)].post_call(Server.swaps.accept(@offers[Int(it)]))
    :decline(it) => @members[Int(it.asked)].post_call(Server.swaps.decline(@offers[Int(it)]))
    :withdraw(it) => @members[Int(it.asker)].post_call(Server.swaps.withdraw(@offers[Int(it)]))
    :give_back(who) => @members[Int(who)].post_call(Server.turns.give_back(@turns[Int(who)]))
    :reserve(who, passage) => {
      @members[Int(who)].post_call(Server.turns.reserve(1, five_from(first_of(passage))))
    }
    :record(stop) => @leader.post_call(Server.readings.record(1, march(4), stop.line))
  }
}

fn Scene.perform(self, step: Step) -> Bool {
  :act(act) = step else return true
  status = @send(act).status()
  expect status == 200 or status == 400
  status == 200
}

fn Scene.look(self) -> Step {
  past = @leader.send(Server.programme.all()).past
  :look(Who.all.map(who => holder_at(@leader, first_of(who))), past.flat_map(it => it.readers))
}

fn race(callers: [Acts], pace: Timing) {
  scene = set_up()
  var calls = concurrency_check.merge(tasks.map(callers, acts => {
    acts.map(act => concurrency_check.call(Step.act(act), pace, step => scene.perform(step)))
  }))

  calls.push(concurrency_check.call(scene.look(), Timing {}, _ => true))
  expect concurrency_check.find_violation(Model {}, calls, (model, it) => fits(edit model, it))
    is none
}

const overlapping = Timing { gaps: [0s, 0s, 1ms, 5ms] }

test "four callers at once are answered as if they had taken turns" (
  one: Acts,
  two: Acts,
  three: Acts,
  four: Acts,
) with scenarios {
  set_time_limit(5m)
  play(() => race([one, two, three, four], overlapping))
}

fn every_act() -> List<Act> {
  var acts = List<Act>()
  for offer in Offer.all {
    acts += [Act.accept(offer), :decline(offer), :withdraw(offer)]
  }

  for stop in Stop.all { acts.push(:record(stop)) }
  for who in Who.all {
    acts.push(:give_back(who))
    for passage in Who.all { acts.push(:reserve(who, passage)) }
  }

  acts
}

test "so is every pair of calls, whichever is sent first" with scenarios {
  set_time_limit(5m)
  acts = every_act()
  (one, other) = (acts[each(0..acts.size)], acts[each(0..acts.size)])
  play(() => race([[one], [other]], Timing {}))
}
