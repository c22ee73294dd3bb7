// The button that offers all of a giver's items, once they've seen who would get what.
import calls { Seen }
import icons { Icon }
import widgets/dialog
import widgets/toasts
import ../../src/clear_out { Proposal }

pub view OfferEverything(has_anything: Bool) {
  // This is a copy, and not a live query, so that it can't change unnoticed while it's being read.
  var shown: List<Proposal>? = none
  var refusal: Text? = none

  fn look(after_refusal: Text? = none) {
    proposals = await Server.clear_out.preview()
    @shown = proposals
    @refusal = after_refusal
  }

  fn confirm(proposals: List<Proposal>) {
    // allow(unchecked-edit): no refresh changes the copy that's shown
    await Server.clear_out.confirm(Seen.of(proposals.map(it => it.pairing))) catch error {
      if error.kind is not :invalid { fail error }
      await look(after_refusal: error.message)
      return
    }

    @shown = none
    toasts.show("You've made {proposals.size.with_noun("offer", "offers")}.", kind: :success)
  }

  if has_anything {
    <button on.click={await look()}><Icon name={icons.hand_heart}/>"Offer everything"</button>
  }
  if @shown is some(proposals) {
    <dialog.Dialog aria-label="Who would get what" on.close={@shown = none}>
      <form on.submit={await confirm(proposals)}>
        <h2>"Who would get what"</h2>
        if @refusal is some(why) { <p class="alert warning" role="alert">{why}</p> }
        <Proposals proposals={proposals}/>
        <footer>
          <button type="button" on.click={@shown = none}>"Cancel"</button>
          if not proposals.is_empty() {
            <button class="primary">"Make {proposals.size.with_noun("offer", "offers")}"</button>
          }
        </footer>
      </form>
    </dialog.Dialog>
  }
}

view Proposals(proposals: List<Proposal>) {
  if proposals.is_empty() {
    <p class="empty">"None of your posts is waiting for an offer."</p>
    return
  }

  <ol class="list proposals" tabindex="0" aria-label="Offers">
    for proposal in proposals key proposal.pairing.post_id {
      <li><p><strong>{proposal.title}</strong> " to {proposal.name}"</p></li>
    }
  </ol>
  <small class="hint">
    "Each goes to whoever is first once the offers above it are counted. They're emailed and shown its pickup address, and it's held for them for a day."
  </small>
}
