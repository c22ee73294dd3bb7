// What a giver does after closing: offer the item, and then record its pickup or move on.
import calls
import icons
import locale
import widgets/dialog
import ../../src/offers { Handover }
import ./panel { Panel }

pub view HandoverPanel(handover: Handover) {
  live name = handover.candidate.name
  live decision = calls.deciding_on(handover.candidate)

  fn record_pickup() {
    detail = "This counts as a gift that they've received, and they'll be emailed. Only an organizer can strike it out."
    if await dialog.confirm("Did {@name} pick it up?", detail: detail, accept: "Yes, they did") {
      await Server.offers.record_pickup(@decision.seen)
    }
  }

  fn move_on() {
    detail = "They'll lose their place in line, and won't see the address any more."
    if await dialog.confirm(
      "Move on from {@name}?",
      detail: detail,
      accept: "Move on",
      is_destructive: true,
    ) {
      await Server.offers.move_on(@decision.seen)
    }
  }

  if handover.held_until is some(end) {
    <Panel icon={icons.hourglass} heading="You've offered it to {@name}" is_urgent={true}>
      <p>
        if handover.may_move_on {
          "They've had a day. You can keep waiting, or move on if they aren't coming."
        } else {
          "They can see the address now. It's theirs to pick up until at least {locale.date_time(end, :month_and_day)}."
        }
      </p>
      <div class="row">
        <button class="primary" on.click={await record_pickup()}>"Record the pickup"</button>
        if handover.may_move_on {
          <button on.click={await move_on()}>"They didn't come"</button>
        }
      </div>
    </Panel>
  } else {
    <Panel icon={icons.hand_heart} heading="{@name} is next in line" is_urgent={true}>
      <p>"Your offer shows them the pickup address, and holds the item for them for a day."</p>
      <button class="primary" on.click={await Server.offers.offer(@decision.seen)}>
        "Offer it to {@name}"
      </button>
    </Panel>
  }
}
