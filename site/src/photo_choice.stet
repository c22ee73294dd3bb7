// How a giver's choice of photo reaches their post. A choice is a file as it was picked, or none
// for a removal. The last one wins, because:
// - A later choice stops the action that's shrinking an earlier one, which is then never sent.
// - An upload can't be stopped, so each has a ticket. The server refuses it once it has heard of a
//   later choice.
// - All of the waiting is done in actions. A form or a button that waited would drop the next
//   choice.
import browser
import calls
import widgets/toasts
import ../../share/photo { side_limit }
import ../../src/photos

// ## A post that's been saved

// This belongs to no screen, since the later choice may come on another visit.
pub action change_photo(id: Text, chosen: File?) {
  restart if running for id

  original = chosen else return await Server.photos.remove(id)
  await send(id, () => await shrunk(original))
}

// The ticket comes first, so that an earlier upload is refused even if `prepare` is slow or fails.
fn send(id: Text, prepare: fn() -> File fails calls.CallError) {
  ticket = await Server.photos.take_ticket(id)
  await Server.photos.set(id, await prepare(), ticket)
}

// ## A new post

type Stage =
  | writing              // There's no post yet, so the photo waits here.
  | posted(id: Text)     // The post is saved, and the photo that waited is on its way.
  | overtaken(id: Text)  // A later choice has gone to `change_photo`.

pub helper new_post_photo() {
  var stage = Stage.writing
  var waiting: File? = none

  pub live preview: File? = if @stage is :overtaken(_) { none } else { @waiting }
  pub live is_posted = @stage is not :writing
  pub live is_busy = choose.running or (@stage is :overtaken(id) and change_photo.running_for(id))

  pub action choose(chosen: File?) {
    restart if running

    match @stage {
      :writing => @waiting = if chosen is some(original) { await shrunk(original) } else { none }
      :posted(id) | :overtaken(id) => {
        @stage = :overtaken(id)
        change_photo(id, chosen)
      }
    }
  }

  // The post stands without its photo, so this tells the giver of a failure and carries on.
  pub fn send_to(id: Text) {
    await until not choose.running
    @stage = :posted(id)
    photo = @waiting else return
    await send(id, () => photo) catch _ {
      if @stage is :overtaken(_) { return }
      toasts.show("Your photo wasn't saved. Edit the post to add it.", kind: :warning, duration: 0s)
    }
  }
}

// ## Shrinking

fn shrunk(original: File) -> File {
  await redrawn(original) catch _ {
    fail calls.invalid("That file couldn't be read as a picture. Try a JPEG or a PNG.")
  }
}

// A phone's photo records where it was taken, which would give away the pickup address. Drawing it
// afresh keeps only its pixels, and makes it small enough for a board full of them.
fn redrawn(original: File) -> File {
  bitmap = await window.create_image_bitmap(original)
  longest = max(side_limit, max(bitmap.width, bitmap.height))
  width = max(1, bitmap.width * side_limit / longest)
  height = max(1, bitmap.height * side_limit / longest)

  canvas = OffscreenCanvas(width, height)
  pen = canvas.get_context("2d") else panic("a new canvas has a 2D context")
  pen.fill_style = "white"  // A JPEG would show the clear parts as black.
  pen.fill_rect(0, 0, width, height)
  pen.draw_image(bitmap, 0, 0, width, height)
  File(
    [await canvas.convert_to_blob(type: "image/jpeg", quality: 0.85)],
    "photo.jpg",
    type: "image/jpeg",
  )
}
