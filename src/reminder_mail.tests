// What becomes of the reminders when the relay or the server fails.
import server/scenarios {
  TestClient, checkpoint, kill, power_loss, send_sigterm, set_peer, start, wait,
}
import ./account { signed_in }
import ./evenings { Series }
import ./fixtures { Cast, add_aeneid, away, march, move, reserve, skip_to, stand_in }
import ./mailbox { reminders_sent }
import ./main { play, test_settings }
import ./programme
import ./people { id_of }
import ./reminders
import ./situations { before_second_evening, second_evenings }

test "those that the relay didn't take go later, even after a restart" with scenarios {
  play(() => {
    _ = before_second_evening()
    set_peer("smtp", each(:down, :status(451)))
    skip_to("03-08T07:00")
    wait(20s)
    kill()
    set_peer("smtp", :ok)
    since = checkpoint()
    start([])
    wait(9m)
    expect reminders_sent(since) == second_evenings
  })
}

test "one that the relay may have taken isn't sent again" with scenarios {
  play(() => {
    _ = before_second_evening()
    since = checkpoint()
    set_peer("smtp", each(:drop, :stall, :slow(1m)))
    skip_to("03-08T07:00")
    expect reminders_sent(since) == second_evenings
    if each(true, false) { kill() } else { power_loss() }
    set_peer("smtp", :ok)
    start([])
    wait(30m)
    expect reminders_sent(since) == second_evenings
  })
}

test "whatever fails, nobody is reminded twice" with scenarios {
  set_time_limit(5m)
  play(() => {
    _ = before_second_evening()
    since = checkpoint()
    simulate(() => {
      skip_to("03-08T07:00")
      wait(20s)
    })

    wait(30m)
    sent = reminders_sent(since)
    expect sent == second_evenings.filter(it => sent.has(it))
  })
}

test "one that's held up tells what's true when it goes, and never goes on the day" with scenarios {
  play(() => {
    Cast { leader, ann, cy, .. } = before_second_evening()
    set_peer("smtp", :down)
    skip_to("03-08T07:00")
    wait(20s)
    meanwhile = each("stand-in", "nobody wants it", "listed again", "the day comes")
    match meanwhile {
      "stand-in" => _ = stand_in(cy, 11, 16)
      "nobody wants it" => {
        away(ann, 11)
        leader.send(Server.reminders.set_wanted(false))
        leader.send(Server.people.set_disabled(id_of(leader, "cy"), true))
      }
      "listed again" => {
        leader.send(Server.evenings.call_off(march(11)))
        _ = leader.send(Server.evenings.add(Series { first: march(11), count: 1 }))
      }
      else => skip_to("03-10T22:00")
    }

    since = checkpoint()
    set_peer("smtp", :ok)
    wait(9m)
    expected: List<Text> = ["ann Your lines: 11–15", "cy Standing in: 16–20 for Bo"]
    expect reminders_sent(since) == if meanwhile == "stand-in" { expected } else { [] }
  })
}

test "one that's held up when its evening moves goes before the new date, and only then"
    with scenarios {
  play(() => {
    leader = before_second_evening().leader
    set_peer("smtp", each(:down, :status(451)))
    skip_to("03-08T07:00")
    wait(20s)
    move(leader, 11, 16)
    since = checkpoint()
    set_peer("smtp", :ok)
    wait(9m)
    expect reminders_sent(since).is_empty()
    skip_to("03-13T07:00")
    expect reminders_sent(since) == ["ann Your lines: 11–15", "bo Your lines: 16–20"]
  })
}

test "whatever fails as an evening is reminded of and moved, nobody is reminded twice"
    with scenarios {
  set_time_limit(5m)
  play(() => {
    leader = before_second_evening().leader
    since = checkpoint()
    simulate(() => {
      skip_to("03-08T07:00")
      _ = leader.post_call(Server.evenings.move(march(11), march(16)))
      wait(20s)
    })

    skip_to("03-13T07:00")
    wait(30m)
    names = reminders_sent(since).map(it => Text(it.cut(' ').0))
    expect Set.of(names).size == names.size
    expect leader.send(Server.programme.all()).coming.count(it => it.date.day is 11 | 16) == 1
  })
}

// ## With a relay that's played by hand

// Returns what the server says next.
fn answer(reply: Str, patience: Duration = 2s) -> Text {
  scenarios.write_bytes("relay", "{reply}\r\n", patience).bytes().utf8_lossy()
}

// Takes the server's next call, as far as its asking to send the text.
fn answer_until_data() {
  scenarios.listen_at("relay", 2525)
  var heard = answer("220 relay", 20m)
  for _ in 0..3 { heard = answer("250 ok") }
  expect heard == "DATA\r\n"
}

// The leader is the only member, and the server is about to hand over their reminder of 11 March.
fn play_at_relay(scene: fn(TestClient)) {
  settings = test_settings()
    .map(it => if it.starts_with("SMTP=") { Text("SMTP=127.0.0.1:2525") } else { copy it })
  scenarios.run(main.main, settings: settings.map(it => it[..]), () => {
    leader = signed_in("leader")
    add_aeneid(leader)
    _ = leader.send(Server.evenings.add(Series { first: march(11), count: 1 }))
    skip_to("03-08T07:00")
    answer_until_data()
    scene(leader)
  })
}

test "one that's deferred at its last line, or overtaken before that, goes again as things then are"
    with scenarios {
  play_at_relay(leader => {
    is_deferred = each(true, false)
    if is_deferred {
      expect answer("354 go on").ends_with("\r\n.\r\n")
      _ = answer("451 try later")
    }

    _ = reserve(leader, 1)
    if not is_deferred { expect not answer("354 go on").contains("\r\n.\r\n") }
    answer_until_data()
    text = answer("354 go on")
    expect text.contains("Your lines: 1") and text.ends_with("\r\n.\r\n")
    _ = answer("250 ok")
  })
}

test "one that's deferred just after its evening has moved goes before the new date"
    with scenarios {
  play_at_relay(leader => {
    expect answer("354 go on").contains("Your lines on Thursday 11 March")
    move(leader, 11, 16)
    _ = answer("451 try later")
    skip_to("03-13T07:00")
    answer_until_data()
    expect answer("354 go on").contains("Your lines on Tuesday 16 March")
    _ = answer("250 ok")
  })
}

test "one that's deferred isn't sent for an evening that has since come to its date too late"
    with scenarios {
  play_at_relay(leader => {
    expect answer("354 go on").contains("Your lines on Thursday 11 March")
    if each(true, false) {
      leader.send(Server.evenings.call_off(march(11)))
    } else {
      move(leader, 11, 30)
    }

    day = each(11, 18)
    _ = leader.send(Server.evenings.add(Series { first: march(day), count: 1 }))
    if day != 11 { move(leader, day, 11) }
    _ = answer("451 try later")
    scenarios.listen_at("relay", 2525)
    expect answer("220 relay", 20m) == ""
  })
}
