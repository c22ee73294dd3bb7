import ../../src/activity { Summary }
import ./picture { Picture }

// A post in a list. `children` is the line under its title.
pub view PostRow(post: Summary, badges: view(), children: view()) {
  <li>
    <div class="thumb">
      <Picture
        id={post.id}
        photo_version={post.photo_version}
        category={post.category}
        is_small={true}
      />
    </div>
    <div class="words">
      <a href="/posts/{post.id}">{post.title}</a>
      <small class="muted">
        children()
        if post.strike_reason is some(reason) { " · Struck out: {reason}" }
      </small>
    </div>
    <span class="row badges">badges()</span>
  </li>
}
