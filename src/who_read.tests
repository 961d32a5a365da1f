import calls { Edit, Seen }
import tasks
import test_tabs { css }
import server/scenarios { TestClient, kill, start, wait }
import ../share/span { Span }
import ./absences
import ./account { signed_in }
import ./circle { Passage }
import ./fixtures {
  Cast, HeadStart, Who, add_aeneid, away, circle_with_evenings, five_from, holder_at, is_done,
  march, record, reserve, skip_to, skip_to_day, turn_at, undo,
}
import ./main { play }
import ./people { id_of, invited }
import ./programme
import ./reader { WholeText }
import ./readings
import ./situations { cy_for_bo, cy_for_bo_next_week }
import ./swaps
import ./texts
import ./turns

// It's 4 March, which Bo has ticked as missed. Cy holds lines 1 to 5.
fn first_evening() -> Cast {
  cast = circle_with_evenings()
  _ = reserve(cast.cy, 1)
  away(cast.bo, 4)
  skip_to("03-04T09:00")
  cast
}

// Ann holds lines 6 to 10 too, and the leader has recorded line 8.
fn stopped_in_anns_passage() -> Cast {
  cast = first_evening()
  _ = reserve(cast.ann, 6)
  record(cast.leader, 4, 8)
  cast
}

fn give_back(member: TestClient, first: Int) {
  member.send(Server.turns.give_back(turn_at(member, first)))
}

fn correct(leader: TestClient, day: Int, from: Int, to: Int) {
  _ = leader.send(Server.readings.correct(march(day), Edit.of(from, to)))
}

// What's under each evening in "Already read", newest first.
fn shown(member: TestClient) -> List<Text> {
  member.open_tab("/evenings").texts(css(".past li small"))
}

test "an evening keeps its readers when the rest of a passage changes hands"
    with scenarios, test_tabs {
  play(() => {
    Cast { leader, ann, bo, cy } = stopped_in_anns_passage()
    give_back(ann, 6)
    _ = reserve(bo, 6)
    expect shown(cy) == ["Thu 4 Mar 2027 · read by Cy, Ann"]
    skip_to("03-11T09:00")
    record(leader, 11, 15)
    expect shown(cy) == ["Thu 11 Mar 2027 · read by Bo", "Thu 4 Mar 2027 · read by Cy, Ann"]
  })
}

test "a member who leaves in the middle of a passage stays its reader" with scenarios, test_tabs {
  play(() => {
    Cast { leader, cy, .. } = stopped_in_anns_passage()
    leader.send(Server.people.set_disabled(id_of(leader, "ann"), true))
    expect holder_at(cy, 6) == ""
    expect shown(cy) == ["Thu 4 Mar 2027 · read by Cy, Ann"]
  })
}

test "lines that were free when they were recorded have no reader" with scenarios, test_tabs {
  play(() => {
    Cast { leader, ann, cy, .. } = first_evening()
    record(leader, 4, 8)
    _ = reserve(ann, 6)
    expect shown(cy) == ["Thu 4 Mar 2027 · read by Cy"]
  })
}

test "a holder who had ticked the evening as missed isn't its reader" with scenarios, test_tabs {
  play(() => {
    Cast { leader, bo, cy, .. } = first_evening()
    _ = reserve(bo, 6)
    record(leader, 4, 8)
    expect shown(cy) == ["Thu 4 Mar 2027 · read by Cy"]
  })
}

test "an evening with no readers shows its date alone" with scenarios, test_tabs {
  play(() => {
    Cast { leader, bo, cy, .. } = first_evening()
    _ = reserve(bo, 6)
    away(cy, 4)
    record(leader, 4, 8)
    expect shown(cy) == ["Thu 4 Mar 2027"]
  })
}

test "a correction keeps the readers of the lines that stay, and forgets the others"
    with scenarios, test_tabs {
  play(() => {
    Cast { leader, ann, cy, .. } = stopped_in_anns_passage()
    give_back(ann, 6)
    correct(leader, 4, 8, 7)
    expect shown(cy) == ["Thu 4 Mar 2027 · read by Cy, Ann"]
    correct(leader, 4, 7, 5)
    expect shown(cy) == ["Thu 4 Mar 2027 · read by Cy"]
    correct(leader, 4, 5, 8)
    expect shown(cy) == ["Thu 4 Mar 2027 · read by Cy"]
  })
}

test "lines that a correction gains get their readers, who are each named once"
    with scenarios, test_tabs {
  play(() => {
    Cast { leader, cy, .. } = stopped_in_anns_passage()
    _ = (reserve(cy, 11), reserve(invited("Dan").0, 16))
    correct(leader, 4, 8, 16)
    expect shown(cy) == ["Thu 4 Mar 2027 · read by Cy, Ann, Dan"]
  })
}

test "a reader outlasts a new division and a restart, and goes by her present name"
    with scenarios, test_tabs {
  play(() => {
    Cast { leader, ann, cy, .. } = stopped_in_anns_passage()
    give_back(ann, 6)
    leader.send(Server.texts.set_break(1, 9, true))
    _ = ann.send(Server.account.rename(Edit.of("Ann", "Anna")))
    kill()
    start([])
    expect shown(cy) == ["Thu 4 Mar 2027 · read by Cy, Anna"]
  })
}

test "undoing a record forgets its readers" with scenarios, test_tabs {
  play(() => {
    Cast { leader, ann, cy, .. } = stopped_in_anns_passage()
    give_back(ann, 6)
    leader.send(Server.readings.undo(march(4), Seen.of(Span { first: 1, last: 8 })))
    record(leader, 4, 8)
    expect shown(cy) == ["Thu 4 Mar 2027 · read by Cy"]
  })
}

test "a correction goes by its own text's holders, even if that has been set aside"
    with scenarios, test_tabs {
  play(() => {
    Cast { leader, ann, cy, .. } = first_evening()
    _ = reserve(ann, 6)
    record(leader, 4, 5)
    add_aeneid(leader)
    leader.send(Server.turns.reserve(2, five_from(6)))
    correct(leader, 4, 5, 8)
    expect shown(cy) == ["Thu 4 Mar 2027 · read by Cy, Ann"]
  })
}

test "a passage that changes hands while it's being recorded gets its holder of that moment" (
  head_starts: [HeadStart; 3],
) with scenarios {
  set_time_limit(5m)
  play(() => {
    Cast { leader, ann, cy, .. } = first_evening()
    anns = reserve(ann, 6)
    simulate(only: [], () => {
      tasks.all(
        () => {
          wait(1ms * head_starts[0])
          record(leader, 4, 8)
        },
        () => {
          wait(1ms * head_starts[1])
          ann.send(Server.turns.give_back(anns))
        },
        () => {
          wait(1ms * head_starts[2])
          _ = is_done(leader.post_call(Server.turns.reserve(1, five_from(6))))
        },
      )

      // The record came before, between or after the other two.
      readers = cy.send(Server.programme.all()).past[0].readers.join(", ")
      expect readers == "Cy, Ann"
        or readers == "Cy"
        or (readers == "Cy, Leader" and holder_at(cy, 6) == "Leader")
    })
  })
}

// ## Stand-ins

test "a stand-in is the reader, and the holder's name stays in the text" with scenarios, test_tabs {
  play(() => {
    (Cast { leader, ann, cy, .. }, _) = cy_for_bo()
    _ = reserve(ann, 6)
    away(ann, 4)
    skip_to("03-04T09:00")
    record(leader, 4, 10)
    expect shown(ann) == ["Thu 4 Mar 2027 · read by Cy"]
    tab = cy.open_tab("/text")
    tab.click("All")
    expect tab.texts(css(".holder-name"))[..2] == ["Bo", "Ann"]
  })
}

test "a stand-in stays the reader once it has ended, but gets no more lines"
    with scenarios, test_tabs {
  play(() => {
    (Cast { leader, ann, bo, .. }, _) = cy_for_bo()
    skip_to("03-04T09:00")
    record(leader, 4, 3)
    expect shown(ann) == ["Thu 4 Mar 2027 · read by Cy"]
    undo(leader, 4, 1, 3)
    record(leader, 4, 3)
    give_back(bo, 1)
    expect shown(ann) == ["Thu 4 Mar 2027 · read by Cy"]
    _ = reserve(ann, 1)
    correct(leader, 4, 3, 4)
    expect shown(ann) == ["Thu 4 Mar 2027 · read by Cy, Ann"]
  })
}

test "a stand-in reads lines that weren't forecast, or that a correction gains"
    with scenarios, test_tabs {
  play(() => {
    Cast { leader, ann, .. } = cy_for_bo_next_week()
    record(leader, 4, 4)
    skip_to("03-11T09:00")
    is_corrected = each(false, true)
    record(leader, 11, if is_corrected { 8 } else { 12 })
    if is_corrected { correct(leader, 11, 8, 12) }
    expect shown(ann) == ["Thu 11 Mar 2027 · read by Cy", "Thu 4 Mar 2027"]
    expect holder_at(ann, 11) == "Bo"
  })
}

test "a stand-in reads on their own evening alone" with scenarios, test_tabs {
  play(() => {
    Cast { leader, ann, bo, .. } = cy_for_bo_next_week()
    away(bo, 4)
    record(leader, 4, 12)
    expect shown(ann) == ["Thu 4 Mar 2027"]
  })
}

// ## Against a plain model

// A step's line is counted from the first unread one, since that's where things can go wrong.
type Near = Int where -4 <= it <= 7
type Length = Int where 1 <= it <= 9

type Step =
  | reserve(Who, Near)
  | free(Near)
  | swap(Near)
  | divide(Near, Bool)
  | leave_and_return(Who)
  | tick(Who, is_next_evening: Bool, is_away: Bool)
  | record(Length)
  | correct(Length)
  | undo

type Steps = List<Step> where 6 <= it.size <= 24

// `readers` has a name or none for each line, from `first` on.
data Minutes { day: Int, first: Int, readers: List<Text?> = [] }

fn Minutes.last(self) -> Int { @first + @readers.size - 1 }

fn Minutes.end_at(edit self, last: Int, text: WholeText, absences: Set<(Int, Text)>) {
  while @last() > last { _ = @readers.pop() }
  while @last() < last {
    holder = passage_with(text, @last() + 1).holder?.name
    is_away = holder is some(name) and absences.has((@day, name))
    @readers.push(if is_away { none } else { holder })
  }
}

fn Minutes.names(self) -> List<Text> {
  var names = List<Text>()
  for reader in @readers {
    if reader is some(name) and not names.has(name) { names.push(name) }
  }

  names
}

fn passage_with(text: WholeText, line: Int) -> Passage {
  found = text.passages.first_where(it => it.passage.lines.has(max(line, 1)))
  copy (found else panic("the text is long enough")).passage
}

test "whatever happens later, an evening names those who had its lines when they were recorded" (
  steps: Steps,
) with scenarios {
  set_time_limit(5m)
  play(() => {
    Cast { leader, ann, bo, cy } = circle_with_evenings()
    var members = [ann, bo, cy]
    for i in 0..6 { _ = reserve(members[i % 3], 1 + 5 * i) }
    skip_to("03-04T09:00")
    var today = 4, model = List<Minutes>(), absences = Set<(Int, Text)>()

    for step in [Step.record(8)] + steps {
      text = leader.send(Server.reader.whole_text()) else panic("there's a text")
      unread = text.lines_read + 1
      match step {
        :reserve(who, near) => {
          lines = passage_with(text, unread + near).lines
          _ = is_done(members[Int(who)].post_call(Server.turns.reserve(1, lines)))
        }
        :free(near) => if passage_with(text, unread + near).holder is some(holder) {
          _ = is_done(leader.post_call(Server.turns.give_back(holder.turn)))
        }
        :swap(near) => {
          passage = passage_with(text, unread + near)
          one = passage.holder else continue
          other = passage_with(text, passage.lines.last + 1).holder else continue
          asker = members[Who.all.find_where(it => it.title == one.name) else never]
          asked = members[Who.all.find_where(it => it.title == other.name) else never]
          offer = asker.post_call(Server.swaps.offer(one.turn, other.turn, ""))
          if is_done(offer) { asked.send(Server.swaps.accept(offer.text_at(""))) }
        }
        :divide(near, is_break) => {
          _ = is_done(leader.post_call(Server.texts.set_break(1, max(unread + near, 1), is_break)))
        }
        :leave_and_return(who) => {
          id = id_of(leader, who.name)
          for is_disabled in [true, false] {
            leader.send(Server.people.set_disabled(id, is_disabled))
          }

          members[Int(who)] = signed_in(who.name)
        }
        :tick(who, is_next_evening, is_away) => {
          day = min(if is_next_evening { today + 7 } else { today }, 25)
          members[Int(who)].send(Server.absences.set_away(march(day), is_away))
          key = (day, Text(who.title))
          if is_away { absences.add(key) } else { _ = absences.swap_remove(key) }
        }
        :record(length) => if model.size < 4 {
          var minutes = Minutes { day: 4 + 7 * model.size, first: unread }
          if minutes.day > today { skip_to_day(minutes.day) }
          today = max(today, minutes.day)
          minutes.end_at(unread + length - 1, text, absences)
          record(leader, minutes.day, minutes.last())
          model.push(minutes)
        }
        :correct(length) => {
          var minutes = model.pop() else continue
          correct(leader, minutes.day, minutes.last(), minutes.first + length - 1)
          minutes.end_at(minutes.first + length - 1, text, absences)
          model.push(minutes)
        }
        :undo => if model.pop() is some(minutes) {
          lines = Span { first: minutes.first, last: minutes.last() }
          leader.send(Server.readings.undo(march(minutes.day), Seen.of(lines)))
        }
      }

      past = leader.send(Server.programme.all()).past.reversed()
      expect past.map(evening => evening.readers) == model.map(minutes => minutes.names())
    }
  })
}
