// The pickup address, which its giver can correct.
import editing { Draft }
import icons { Icon }
import ../../share/address { PickupAddress }
import ../../src/pickups
import ./post_forms { AddressFields }

pub view AddressBox(id: Text, address: PickupAddress, is_mine: Bool) {
  var is_editing = false

  <section class="card stack" aria-label="Pickup">
    if @is_editing {
      <AddressEditor id={id} address={address} on.close={@is_editing = false}/>
    } else {
      <div class="media">
        <span class="emblem"><Icon name={icons.map_pin_house}/></span>
        <div>
          <h2 class="address">{address.address}</h2>
          if not address.directions.is_blank() { <p>{address.directions}</p> }
          <small class="hint">
            if is_mine {
              "Only you and the neighbor who has your offer can see this."
            } else {
              "This is just for you, so please don't pass it on."
            }
          </small>
        </div>
        if is_mine {
          <button class="ghost" aria-label="Edit the address" on.click={@is_editing = true}>
            "Edit"
          </button>
        }
      </div>
    }
  </section>
}

view AddressEditor(id: Text, address: PickupAddress, on.close) {
  var draft = Draft.of(address)

  <form
    edits={edit @draft}
    key={id}
    on.submit={
      await Server.pickups.update(id, form)
      on.close()
    }
  >
    <AddressFields address={edit @draft}/>
    <footer>
      <button class="primary">"Save"</button>
      <button type="button" on.click={on.close()}>"Cancel"</button>
    </footer>
  </form>
}
