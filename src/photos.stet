// A post's photo. The page shrinks it before it's sent, in site/src/photo_choice.stet.
import calls
import server/backend { After, Request, Tx, User }
import server/backend_uploads { SavedFile }
import server/http
import ../share/photo { side_limit }
import ./access
import ./pictures
import ./post { Photo, Post }
import ./requests
import ./state { database, State }

// An upload can arrive after a later choice, even once the page has given up on it. So the page
// takes a ticket for each photo as it's chosen, and any later choice makes that ticket void.
export mutation take_ticket(edit db: State, edit tx: Tx, id: Text) -> Text {
  ticket = tx.new_id()
  db.posts.put(id, Post { ..post_to_change(db, tx, id), photo_ticket: ticket })
  ticket
}

data NewPhoto { post_id: Text, photo: calls.Upload<3_000_000>, ticket: Text? }
  where is_small_enough(photo.bytes)

fn is_small_enough(bytes: [u8]) -> Bool {
  (pictures.longest_side(bytes) catch _ { return false }) <= side_limit
}

// A photo with no ticket counts as chosen when it arrives.
export mutation set(
  _user: User,
  id: Text,
  photo: calls.Upload<3_000_000>,
  ticket: Text? = none,
) -> After<NewPhoto, ()> {
  side = pictures.longest_side(photo.bytes) catch problem {
    fail calls.invalid(match problem {
      :not_a_picture => "Choose a picture."
      :unknown_size => "That picture's size couldn't be read. Try another."
    })
  }

  if side > side_limit {
    fail calls.invalid("A photo can be up to {side_limit.with_commas()} pixels wide and high.")
  }

  After(NewPhoto { post_id: id, photo, ticket })
}

NewPhoto is backend_uploads.Change {
  fn save(self, _user: User, edit db: State, edit tx: Tx, file: SavedFile) {
    post = post_to_change(db, tx, @post_id)
    if @ticket is not none and @ticket != post.photo_ticket {
      fail calls.invalid("That photo wasn't saved, since you've made another choice.")
    }

    photo = Photo { version: tx.new_id(), file }
    db.posts.put(@post_id, Post { ..post, photo, photo_ticket: none })
  }
}

export mutation remove(edit db: State, edit tx: Tx, id: Text) {
  db.posts.put(id, Post { ..post_to_change(db, tx, id), photo: none, photo_ticket: none })
}

fn post_to_change(db: State, tx: Tx, id: Str) -> Post {
  post = access.own_post(db, tx.user_id, id)
  requests.check_taking_requests(post, tx.now)
  post
}

pub fn send(caller: http.SignedIn<Text>, edit out: http.Stream, request: Request, id: Str) {
  folder = database.upload_folder()
  backend_uploads.send(request, caller, database.state(), folder, edit out, (db, user) => {
    access.visible_post(db, user, id).photo?.file else fail calls.not_found()
  })
}
