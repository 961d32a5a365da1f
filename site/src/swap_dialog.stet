// Choosing whom to ask for a swap.
import time { Date }
import widgets/dialog
import widgets/toasts
import ../../share/span { Span }
import ../../src/partners { Partner }
import ../../src/swaps
import ./layout { Field }
import ./passage_parts { likely_dates }

pub view SwapDialog(turn: Int, lines: Span, today: Date, on.close) {
  live found = Server.partners.for_turn(turn)

  <dialog.Dialog aria-label="Offer a swap" on.close={on.close()}>
    // allow(unchecked-edit): An offer is new, and replaces nothing.
    <form
      on.submit={
        _ = await Server.swaps.offer(turn, form)
        toasts.show("Your offer has been sent.", kind: :success)
        await on.close()
      }
    >
      <h2>"Swap your {lines.words()}"</h2>
      match @found {
        none => <div class="skeleton"></div>
        some(partners) if partners.is_empty() => <p class="empty">
          "There's nobody left to ask. You could give these lines back, and choose free ones."
        </p>
        some(partners) => {
          <fieldset>
            <legend>"For which passage?"</legend>
            for partner in partners { <Choice partner={partner} today={today}/> }
          </fieldset>
          <Field label="A word to go with it, if you like" name="message" autocomplete="off"/>
        }
      }
      <footer>
        <button type="button" on.click={on.close()}>"Cancel"</button>
        <button class="primary" disabled={@found?.is_empty() else true}>"Ask"</button>
      </footer>
    </form>
  </dialog.Dialog>
}

view Choice(partner: Partner, today: Date) {
  live passage = partner.passage

  <label class="choice">
    <input
      type="radio"
      name="theirs"
      value="{partner.turn}"
      aria-label="{partner.name}'s {@passage.lines.words()}"
      required
    />
    <span class="about">
      <strong>"{partner.name}'s {@passage.lines.words()}"</strong>
      <small>{likely_dates(@passage, today)}</small>
    </span>
    if not @passage.my_clashes.is_empty() {
      <span class="badge warning">"You're away"</span>
    } else if not partner.suits_them {
      <span class="badge warning">"Away for yours"</span>
    }
  </label>
}
