// Who may see and do what. Queries and mutations get their rows from these functions, and don't
// test the user themselves.
import server/backend { User }
import ./post { Post }
import ./state { State }

pub fn is_giver(post: Post, user_id: Str) -> Bool { post.giver_id == user_id }

// Every neighbor sees these. They come with their ids, and the first to close is first.
pub fn open_posts(db: State, _user: User) -> List<(Text, Post)> {
  db.posts.all_by(it => it.closing).to_list()
}
