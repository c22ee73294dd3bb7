// A post's photo. The page shrinks it before it's sent, in site/src/photo_field.stet.
import calls
import server/backend { After, Request, Tx, User }
import server/backend_uploads { SavedFile }
import server/http
import ../share/photo { longest_side }
import ./access
import ./pictures
import ./post { Photo }
import ./requests
import ./state { database, State }

data NewPhoto { post_id: Text, photo: calls.Upload<3_000_000> } where is_small_enough(photo.bytes)

fn is_small_enough(bytes: [u8]) -> Bool {
  (pictures.longest_side(bytes) catch _ { return false }) <= longest_side
}

export mutation set(_user: User, id: Text, photo: calls.Upload<3_000_000>) -> After<NewPhoto, ()> {
  side = pictures.longest_side(photo.bytes) catch problem {
    fail calls.invalid(match problem {
      :not_a_picture => "Choose a picture."
      :unknown_size => "That picture's size couldn't be read. Try another."
    })
  }

  if side > longest_side {
    fail calls.invalid("A photo can be up to {longest_side.with_commas()} pixels wide and high.")
  }

  After(NewPhoto { post_id: id, photo })
}

NewPhoto is backend_uploads.Change {
  fn save(self, _user: User, edit db: State, edit tx: Tx, file: SavedFile) {
    photo = Photo { version: tx.new_id(), file }
    change_photo(edit db, tx, @post_id, photo)
  }
}

export mutation remove(edit db: State, edit tx: Tx, id: Text) {
  change_photo(edit db, tx, id, none)
}

fn change_photo(edit db: State, tx: Tx, id: Str, photo: Photo?) {
  var post = access.own_post(db, tx.user_id, id)
  requests.check_taking_requests(post, tx.now)
  post.photo = photo
  db.posts.put(id, post)
}

pub fn send(caller: http.SignedIn<Text>, edit out: http.Stream, request: Request, id: Str) {
  folder = database.upload_folder()
  backend_uploads.send(request, caller, database.state(), folder, edit out, (db, user) => {
    access.visible_post(db, user, id).photo?.file else fail calls.not_found()
  })
}
