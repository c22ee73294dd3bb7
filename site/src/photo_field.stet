// The control for choosing a post's photo. photo_choice.stet carries the choice out.
import icons { Icon }
import uploads

// `children` is the preview. `on.choose` is given a file as it was picked, or none for a removal.
// It mustn't wait, or its button would drop the next choice. `is_busy` says that a choice isn't
// ready.
pub view PhotoField(has_photo: Bool, is_busy: Bool, on.choose: File?, children: view()) {
  fn choose(files: List<File>) {
    if files.first() is some(file) { on.choose(file) }
  }

  <uploads.DropZone class="photo-field" on.files={choose(value)}>
    if has_photo { <div class="preview">children()</div> }
    <div class="row">
      <uploads.FileButton accept="image/*" multiple={false} on.files={choose(value)}>
        <Icon name={icons.camera}/>
        if has_photo { "Change the photo" } else { "Add a photo" }
      </uploads.FileButton>
      if has_photo or is_busy {
        <button type="button" class="ghost" on.click={on.choose(none)}>"Remove the photo"</button>
      }
    </div>
    <small class="muted">"Everyone sees it, so keep your house number out of the picture."</small>
  </uploads.DropZone>
}
