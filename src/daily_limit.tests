// A member can make 20 offers in a Helsinki day.
import server/scenarios { TestClient, checkpoint, kill, move_clock, start, wait }
import ./fixtures { Cast, circle_with_evenings, holder_at, reserve, turn_at }
import ./letters { mail_to }
import ./main { play }
import ./swaps

const refusal: Str = "You've made 20 offers today. Please try again tomorrow."

fn offer_and_withdraw(member: TestClient, mine: Int, theirs: Int, times: Int) {
  for _ in 0..times {
    member.send(Server.swaps.withdraw(member.send(Server.swaps.offer(mine, theirs, ""))))
  }
}

test "my 21st offer of the day is refused, even after a restart, and nobody else is held up"
    with scenarios {
  play(() => {
    Cast { ann, bo, cy, .. } = circle_with_evenings()
    (anns, bos, cys) = (reserve(ann, 11), reserve(bo, 21), reserve(cy, 31))
    offer_and_withdraw(ann, anns, bos, 19)
    id = ann.send(Server.swaps.offer(anns, bos, ""))
    since = checkpoint()
    expect ann.send(Server.swaps.offer(anns, cys, "")) fails e and e.message == refusal
    kill()
    start([])
    expect ann.send(Server.swaps.offer(anns, cys, "")) fails e and e.message == refusal
    expect mail_to("cy", since).is_empty() and scenarios.stored_rows("swaps").size == 20

    bo.send(Server.swaps.accept(id))
    hers = turn_at(ann, 21)
    ann.send(Server.swaps.decline(cy.send(Server.swaps.offer(cys, hers, ""))))

    move_clock(12h + 55m)
    expect ann.send(Server.swaps.offer(hers, cys, "")) fails e and e.message == refusal
    move_clock(5m)
    _ = ann.send(Server.swaps.offer(hers, cys, ""))
  })
}
