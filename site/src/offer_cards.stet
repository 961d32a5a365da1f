// Swaps that are waiting for an answer, and how the earlier ones ended.
import icons { Icon }
import time { Date }
import widgets/relative_time
import widgets/toasts
import ../../share/span { Span }
import ../../src/circle { Passage }
import ../../src/offers { Offer, Outcome }
import ../../src/swaps
import ./passage_parts { likely_dates }

pub view OfferCard(offer: Offer, today: Date) {
  <article class="card stack offer" class.incoming={not offer.is_mine}>
    <h2>
      if offer.is_mine {
        "You've asked {offer.other} to swap"
      } else {
        "{offer.other} asks you to swap"
      }
    </h2>
    if not offer.message.is_empty() { <p class="message">"“{offer.message}”"</p> }
    <div class="terms">
      <Term label="You give" passage={offer.give} today={today}/>
      <Icon name={icons.arrow_left_right}/>
      <Term label="You get" passage={offer.get} today={today}/>
    </div>
    if offer.is_mine {
      <div class="row">
        <span class="muted">"Your lines stay yours until {offer.other} accepts."</span>
        <WithdrawButton id={offer.id} get={offer.get.lines}/>
      </div>
    } else {
      <AnswerButtons offer={offer}/>
    }
  </article>
}

view Term(label: Str, passage: Passage, today: Date) {
  <div class="term">
    <span class="rubric">{label}</span>
    <strong>"{passage.lines.title()}, {likely_dates(passage, today)}"</strong>
    <i lang="la">{passage.opening}</i>
    if not passage.my_clashes.is_empty() { <span class="badge warning">"You're away"</span> }
  </div>
}

view WithdrawButton(id: Str, get: Span) {
  <button
    class="small end"
    aria-label="Withdraw the offer for {get.words()}"
    on.click={await Server.swaps.withdraw(id)}
  >
    "Withdraw"
  </button>
}

// An offer's terms never change, so its id is all that an answer needs.
view AnswerButtons(offer: Offer) {
  live words = offer.get.lines.words()

  <div class="row">
    <button
      class="primary"
      aria-label="Accept {@words}"
      on.click={
        await Server.swaps.accept(offer.id)
        toasts.show("Swapped. You now have {@words}.", kind: :success)
      }
    >
      "Accept"
    </button>
    <button aria-label="Decline {@words}" on.click={await Server.swaps.decline(offer.id)}>
      "Decline"
    </button>
  </div>
}

pub view EndedOffers(ended: [Outcome]) {
  <section>
    <h2>"Earlier swaps"</h2>
    <ul class="ended">
      for outcome in ended {
        <li>
          <span>{outcome.summary}</span>
          <small class="muted">
            "Offered " <relative_time.RelativeTime at={outcome.offered_at} is_past={true}/>
          </small>
          if outcome.may_withdraw {
            <div class="row">
              <small class="muted">"A correction of the record could bring it back."</small>
              <WithdrawButton id={outcome.id} get={outcome.get}/>
            </div>
          }
        </li>
      }
    </ul>
  </section>
}
