// The screens where a giver posts a thing and edits the post.
import editing { Draft }
import icons { Icon }
import locale
import router
import time
import widgets/toasts
import ../../share/address { PickupAddress }
import ../../share/item { Category, Condition, Item }
import ../../src/posts { NewPost }
import ./layout { Field, Shell }
import ./photo_choice { new_post_photo }
import ./photo_field { PhotoField }

view GiveScreen() at "/give" in Shell {
  var draft = Draft<NewPost>.blank()
  live photo = new_post_photo()

  // The form doesn't wait for this, since it would drop a press on "Remove the photo" meanwhile.
  action finish(id: Text) {
    skip if running

    await @photo.send_to(id)
    toasts.show("It's on the board.", kind: :success)
    router.push("/posts/{id}")
  }

  <title>"Give something"</title>
  <form
    class="post-form"
    edits={edit @draft}
    key={1}
    on.submit={finish(await Server.posts.add(form))}
  >
    <h1>"Give something"</h1>
    <div class="card stack">
      <ItemFields item={edit @draft.item}/>
      <PhotoField
        has_photo={@photo.preview is not none}
        is_busy={@photo.is_busy}
        on.choose={@photo.choose(value)}
      >
        if @photo.preview is some(chosen) { <img file={chosen} alt="Your photo"/> }
      </PhotoField>
    </div>
    <div class="card stack"><ClosingField/></div>
    <div class="card stack">
      <p class="row muted">
        <Icon name={icons.lock}/>
        "Only the neighbor who has your offer sees this part."
      </p>
      <AddressFields address={edit @draft.pickup}/>
    </div>
    <footer>
      <button class="primary" disabled={@photo.is_busy or @photo.is_posted}>
        if @photo.is_posted { "Posting…" } else { "Post it" }
      </button>
    </footer>
  </form>
}

view EditScreen(id: Text) at "/posts/{id}/edit" in Shell {
  live post = await Server.posts.to_edit(id)
  var draft = Draft.of(@post.item)

  <title>"Edit your post"</title>
  <form
    class="post-form"
    edits={edit @draft}
    key={id}
    on.submit={
      await Server.posts.update(id, form)
      router.push("/posts/{id}")
    }
  >
    <h1>"Edit your post"</h1>
    <div class="card stack">
      <ItemFields item={edit @draft}/>
      <PhotoField
        has_photo={@post.photo_version is not none}
        is_busy={photo_choice.change_photo.running_for(id)}
        on.choose={photo_choice.change_photo(id, value)}
      >
        if @post.photo_version is some(version) {
          <img src="/photos/{id}?v={version}" alt="Your photo"/>
        }
      </PhotoField>
      <small class="muted">"A change to the photo is saved at once."</small>
    </div>
    <footer>
      <button class="primary" disabled={photo_choice.change_photo.running_for(id)}>"Save"</button>
      <button type="button" on.click={router.push("/posts/{id}")}>"Cancel"</button>
    </footer>
  </form>
}

view ItemFields(edit item: Draft<Item>) {
  <Field
    label="What is it?"
    value={edit @item.title}
    placeholder="Such as an oak bookshelf"
    required
  />
  <div>
    <label>
      "Description"
      <textarea
        value={edit @item.description}
        placeholder="Its size, any dents, and whether it takes two to carry"
      ></textarea>
    </label>
  </div>
  <div class="pair">
    <label>
      "Category"
      <select value={edit @item.category}>
        for category in Category.all {
          <option value={category.name}>{category.label}</option>
        }
      </select>
    </label>
    <label>
      "Condition"
      <select value={edit @item.condition}>
        for condition in Condition.all {
          <option value={condition.name}>{condition.label}</option>
        }
      </select>
    </label>
  </div>
  <Field
    label="Roughly where"
    hint="Everyone sees this, so name a landmark and not your address."
    placeholder="Such as near the library"
    value={edit @item.area}
  />
}

pub view AddressFields(edit address: Draft<PickupAddress>) {
  <div class="stack" data-never-store="">
    <Field
      label="Pickup address"
      value={edit @address.address}
      autocomplete="street-address"
      required
    />
    <Field
      label="Directions"
      value={edit @address.directions}
      placeholder="Side door, any evening after six"
    />
  </div>
}

pub view ClosingField() {
  var suggested = suggested_closing_time(Clock.now())

  <Field
    label="Closing time"
    hint="Neighbors can ask until then. It can't be changed later, and a few days gives everyone a chance."
    name="closes_at"
    type="datetime-local"
    value={@suggested}
    required
  />
}

// Six in the evening, three days from now, as a datetime-local field writes it.
fn suggested_closing_time(now: Moment) -> Text {
  "{locale.local_date(now + 72h) else time.date(now + 72h)}T18:00"
}
