// The buttons that report a post, remove one and strike out its pickup. Each asks for a reason.
import calls
import icons { Icon }
import widgets/dialog
import widgets/toasts
import ../../share/item { Item, Listing }
import ../../src/moderation { Reason }

pub view ReportButton(id: Text) {
  var is_asking = false

  <button class="ghost" on.click={@is_asking = true}>
    <Icon name={icons.flag}/>"Report this post"
  </button>
  if @is_asking {
    <ReasonDialog
      heading="Report this post"
      hint="Only the organizers will read this."
      accept="Send report"
      on.close={@is_asking = false}
      on.accept={
        await Server.moderation.report(id, value)
        @is_asking = false
        toasts.show("Thank you. An organizer will take a look.", kind: :success)
      }
    />
  }
}

pub view RemoveButton(id: Text, item: Item, photo_version: Text?) {
  live decision = calls.deciding_on(Listing { item, photo_version })
  var is_asking = false

  <button class="ghost danger" aria-label="Remove {item.title}" on.click={@is_asking = true}>
    <Icon name={icons.shield_x}/>
    "Remove"
  </button>
  if @is_asking {
    <ReasonDialog
      heading="Remove “{item.title}”?"
      hint="The giver will read this. A removal ends every request, and can't be undone. It doesn't take away a gift that's been picked up."
      accept="Remove post"
      on.close={@is_asking = false}
      on.accept={
        await Server.moderation.remove(id, @decision.seen, value)
        @is_asking = false
        toasts.show("The post has been removed.")
      }
    />
  }
}

pub view StrikeButton(id: Text, recipient: Text) {
  var is_asking = false

  <button class="ghost danger" on.click={@is_asking = true}>
    <Icon name={icons.eraser}/>"Strike out the pickup"
  </button>
  if @is_asking {
    <ReasonDialog
      heading="Strike out the pickup by {recipient}?"
      hint="The giver and {recipient} will read this. The gift stops counting, even in lines that are waiting for an offer, and the post stays finished. This can't be undone."
      accept="Strike it out"
      on.close={@is_asking = false}
      on.accept={
        await Server.moderation.strike_out(id, value)
        @is_asking = false
        toasts.show("The pickup has been struck out.")
      }
    />
  }
}

view ReasonDialog(heading: Str, hint: Str, accept: Str, on.accept: Reason, on.close) {
  <dialog.Dialog aria-label={heading} on.close={on.close()}>
    <form on.submit={await on.accept(form)}>
      <h2>{heading}</h2>
      <div>
        <label>"Reason" <textarea name="value" required autofocus></textarea></label>
        <small class="hint">{hint}</small>
      </div>
      <footer>
        <button type="button" on.click={on.close()}>"Cancel"</button>
        <button class="primary">{accept}</button>
      </footer>
    </form>
  </dialog.Dialog>
}
