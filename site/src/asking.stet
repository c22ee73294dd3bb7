// Asking for a thing, and changing the request while its post is open.
import calls
import editing { Draft }
import icons { Icon }
import widgets/dialog
import widgets/relative_time { RelativeTime }
import ../../share/item { Listing }
import ../../src/posts { PostPage }
import ../../src/requests { MyRequest, Note }

pub view AskForm(post: PostPage) {
  live decision = calls.deciding_on(Listing { item: post.item, photo_version: post.photo_version })

  <form class="card" on.submit={await Server.requests.ask(post.id, @decision.seen, form)}>
    <h2>"Could you use this?"</h2>
    <div>
      <label>"A note, if you like" <textarea name="note"></textarea></label>
      <small class="hint">
        "Only {post.giver} reads it. It doesn't affect your place in line, so you needn't explain yourself."
      </small>
    </div>
    <footer><button class="primary"><Icon name={icons.hand}/>"Ask for this"</button></footer>
  </form>
}

pub view OpenRequest(id: Text, request: MyRequest) {
  var is_editing = false

  fn take_back() {
    detail = "If you ask again later, that counts as a new request."
    if await dialog.confirm("Take back your request?", detail: detail, accept: "Take it back") {
      await Server.requests.take_back(id)
    }
  }

  <section class="card stack" aria-label="Your request">
    <div class="media">
      <span class="emblem"><Icon name={icons.check}/></span>
      <div>
        <h2>"You've asked for this"</h2>
        <p class="muted">
          "You asked "
          <RelativeTime at={request.asked_at} is_past={true}/>
          ". Your place in line will be here once the post closes."
        </p>
      </div>
    </div>
    if @is_editing {
      <NoteEditor id={id} note={request.note} on.close={@is_editing = false}/>
    } else {
      if not request.note.is_blank() { <p class="note">{request.note}</p> }
      <div class="row">
        <button on.click={@is_editing = true}>"Edit your note"</button>
        <button class="ghost" on.click={await take_back()}>"Take back your request"</button>
      </div>
    }
  </section>
}

view NoteEditor(id: Text, note: Note, on.close) {
  var draft = Draft.of(note)

  <form
    edits={edit @draft}
    key={id}
    on.submit={
      await Server.requests.update_note(id, form)
      on.close()
    }
  >
    <div><textarea aria-label="Your note" value={edit @draft} autofocus></textarea></div>
    <footer>
      <button class="primary">"Save"</button>
      <button type="button" on.click={on.close()}>"Cancel"</button>
    </footer>
  </form>
}
