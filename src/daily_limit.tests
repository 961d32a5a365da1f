// A member can make 20 offers in a Helsinki day.
import tasks
import test_tabs { css }
import server/scenarios { TestClient, checkpoint, kill, start, wait }
import ./account { signed_in }
import ./fixtures {
  Cast, HeadStart, add_aeneid, away, circle_with_evenings, five_from, reserve, skip_to, turn_at,
}
import ./mailbox { mail_to }
import ./main { play }
import ./swaps
import ./turns

const refusal: Str = "You've made 20 offers today. Please try again tomorrow."

fn offer_and_withdraw(member: TestClient, mine: Int, theirs: Int, times: Int) {
  for _ in 0..times {
    member.send(Server.swaps.withdraw(member.send(Server.swaps.offer(mine, theirs, ""))))
  }
}

test "my 21st offer of the day is refused, even after a restart, and nobody else is held up"
    with scenarios {
  play(() => {
    Cast { ann, bo, cy, .. } = circle_with_evenings()
    (anns, bos, cys) = (reserve(ann, 11), reserve(bo, 21), reserve(cy, 31))
    offer_and_withdraw(ann, anns, bos, 19)
    id = ann.send(Server.swaps.offer(anns, bos, ""))
    since = checkpoint()
    expect ann.send(Server.swaps.offer(anns, cys, "")) fails e and e.message == refusal
    kill()
    start([])
    expect ann.send(Server.swaps.offer(anns, cys, "")) fails e and e.message == refusal
    expect mail_to("cy", since).is_empty() and scenarios.stored_rows("swaps").size == 20

    bo.send(Server.swaps.accept(id))
    hers = turn_at(ann, 21)
    ann.send(Server.swaps.decline(cy.send(Server.swaps.offer(cys, hers, ""))))

    skip_to("03-01T21:55")
    expect ann.send(Server.swaps.offer(hers, cys, "")) fails e and e.message == refusal
    skip_to("03-01T22:00")

    // It's midnight, though not yet in UTC, and she has another 20.
    offer_and_withdraw(ann, hers, cys, 20)
    expect ann.send(Server.swaps.offer(hers, cys, "")) fails e and e.message == refusal
  })
}

test "each offer that was taken counts, whatever became of it, and a refused one doesn't"
    with scenarios {
  play(() => {
    Cast { leader, ann, bo, cy } = circle_with_evenings()
    (anns, bos, cys) = (reserve(ann, 11), reserve(bo, 21), reserve(cy, 31))
    cy.send(Server.swaps.decline(ann.send(Server.swaps.offer(anns, cys, ""))))
    expect ann.send(Server.swaps.offer(anns, cys, "")) fails e and e.message.contains("declined")
    _ = ann.send(Server.swaps.offer(anns, reserve(leader, 41), ""))  // This one will fail.
    _ = cy.send(Server.swaps.offer(cys, anns, ""))                   // And this isn't hers.
    bo.send(Server.swaps.accept(ann.send(Server.swaps.offer(anns, bos, ""))))

    // Those three count against her in the next text too.
    add_aeneid(leader)
    ann.send(Server.turns.reserve(2, five_from(1)))
    bo.send(Server.turns.reserve(2, five_from(6)))
    (hers, his) = (turn_at(ann, 1), turn_at(ann, 6))
    offer_and_withdraw(ann, hers, his, 17)
    expect ann.send(Server.swaps.offer(hers, his, "")) fails e and e.message == refusal
    ann.send(Server.swaps.accept(bo.send(Server.swaps.offer(his, hers, ""))))
  })
}

test "if I make my 20th offer from two screens at once, just one is taken" (
  head_starts: [HeadStart; 2],
) with scenarios {
  set_time_limit(5m)
  play(() => {
    Cast { ann, bo, cy, .. } = circle_with_evenings()
    (anns, theirs) = (reserve(ann, 11), [reserve(bo, 21), reserve(cy, 31)])
    offer_and_withdraw(ann, anns, theirs[0], 19)
    screens = [ann, signed_in("ann")]
    replies = tasks.map_index(2, i => {
      wait(1ms * head_starts[i])
      screens[i].post_call(Server.swaps.offer(anns, theirs[i], ""))
    })

    expect replies.map(it => it.status()).sorted() == [200, 400]
    expect replies.any(it => it.contains(refusal)) and scenarios.stored_rows("swaps").size == 20
  })
}

test "at the limit I'm still shown whom to ask, and am told why I can't" with scenarios, test_tabs {
  set_time_limit(2m)
  play(() => {
    Cast { ann, bo, .. } = circle_with_evenings()
    offer_and_withdraw(ann, reserve(ann, 11), reserve(bo, 21), 20)
    away(ann, 11)
    tab = ann.open_tab("/")
    if each(true, false) {
      tab.click("Ask Bo to swap")
    } else {
      tab.click("Swap lines 11–15")
      tab.click("Bo's lines 21–25")
      tab.click("Ask")
    }

    expect tab.is_visible(refusal) and tab.count(css(".offer")) == 0
  })
}
