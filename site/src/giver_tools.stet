// What a giver can do with a post besides handing its item over.
import calls
import icons { Icon }
import router
import widgets/dialog
import ../../src/posts { PostPage }
import ./panel { Panel }
import ./post_forms { ClosingField }

pub view GiverTools(post: PostPage) {
  live decision = calls.deciding_on(post.status)

  fn withdraw() {
    detail = "Anyone who asked will see that it's no longer available. This can't be undone."
    if await dialog.confirm(
      "Withdraw this post?",
      detail: detail,
      accept: "Withdraw it",
      is_destructive: true,
    ) {
      await Server.posts.withdraw(post.id, @decision.seen)
    }
  }

  if post.status is :open {
    <a class="button" href="/posts/{post.id}/edit"><Icon name={icons.pencil}/>"Edit post"</a>
  }
  <button class="ghost" on.click={await withdraw()}>
    <Icon name={icons.undo_2}/>"Withdraw post"
  </button>
}

pub view RepostPanel(post: PostPage) {
  live heading = if post.request_count == 0 {
    "Nobody asked this time"
  } else {
    "Nobody is left in line"
  }

  <Panel icon={icons.repeat} heading={@heading} is_urgent={true}>
    <form
      on.submit={
        id = await Server.posts.repost(post.id, form)
        router.push("/posts/{id}")
      }
    >
      <ClosingField/>
      <footer><button class="primary">"Post it again"</button></footer>
    </form>
  </Panel>
}
