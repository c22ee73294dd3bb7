// Choosing a post's photo.
import browser
import calls
import icons { Icon }
import uploads
import ../../share/photo { side_limit }

// `children` is the preview. `on.choose` is given a file as it was picked, or none for a removal.
// It mustn't wait, or its button would drop the next choice. `is_busy` says that a choice isn't
// ready.
pub view PhotoField(has_photo: Bool, is_busy: Bool, on.choose: File?, children: view()) {
  fn choose(files: List<File>) {
    if files.first() is some(file) { on.choose(file) }
  }

  <uploads.DropZone class="photo-field" on.files={choose(value)}>
    if has_photo { <div class="preview">children()</div> }
    <div class="row">
      <uploads.FileButton accept="image/*" multiple={false} on.files={choose(value)}>
        <Icon name={icons.camera}/>
        if has_photo { "Change the photo" } else { "Add a photo" }
      </uploads.FileButton>
      if has_photo or is_busy {
        <button type="button" class="ghost" on.click={on.choose(none)}>"Remove the photo"</button>
      }
    </div>
    <small class="muted">"Everyone sees it, so keep your house number out of the picture."</small>
  </uploads.DropZone>
}

pub fn shrunk(original: File) -> File {
  await redrawn(original) catch _ {
    fail calls.invalid("That file couldn't be read as a picture. Try a JPEG or a PNG.")
  }
}

// A phone's photo records where it was taken, which would give away the pickup address. Drawing it
// afresh keeps only its pixels, and makes it small enough for a board full of them.
fn redrawn(original: File) -> File {
  bitmap = await window.create_image_bitmap(original)
  longest = max(side_limit, max(bitmap.width, bitmap.height))
  width = max(1, bitmap.width * side_limit / longest)
  height = max(1, bitmap.height * side_limit / longest)

  canvas = OffscreenCanvas(width, height)
  pen = canvas.get_context("2d") else panic("a new canvas has a 2D context")
  pen.fill_style = "white"  // A JPEG would show the clear parts as black.
  pen.fill_rect(0, 0, width, height)
  pen.draw_image(bitmap, 0, 0, width, height)
  File(
    [await canvas.convert_to_blob(type: "image/jpeg", quality: 0.85)],
    "photo.jpg",
    type: "image/jpeg",
  )
}
