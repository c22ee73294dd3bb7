// The pickup address, which its giver can correct.
import editing { Draft }
import icons { Icon }
import ../../share/pickup { Pickup }
import ../../src/pickups
import ./post_forms { PickupFields }

pub view PickupBox(id: Text, pickup: Pickup, is_mine: Bool) {
  var is_editing = false

  <section class="card stack" aria-label="Pickup">
    if @is_editing {
      <PickupEditor id={id} pickup={pickup} on.close={@is_editing = false}/>
    } else {
      <div class="media">
        <span class="emblem"><Icon name={icons.map_pin_house}/></span>
        <div>
          <h2 class="address">{pickup.address}</h2>
          if not pickup.directions.is_blank() { <p>{pickup.directions}</p> }
          <small class="hint">
            if is_mine {
              "Only you and the neighbor who has your offer can see this."
            } else {
              "This is just for you, so please don't pass it on."
            }
          </small>
        </div>
        if is_mine {
          <button class="ghost" aria-label="Edit the address" on.click={@is_editing = true}>
            "Edit"
          </button>
        }
      </div>
    }
  </section>
}

view PickupEditor(id: Text, pickup: Pickup, on.close) {
  var draft = Draft.of(pickup)

  <form
    edits={edit @draft}
    key={id}
    on.submit={
      await Server.pickups.update(id, form)
      on.close()
    }
  >
    <PickupFields pickup={edit @draft}/>
    <footer>
      <button class="primary">"Save"</button>
      <button type="button" on.click={on.close()}>"Cancel"</button>
    </footer>
  </form>
}
