// One post. Each part asks the server what this person may see and do, and draws just that.
import avatar { Avatar }
import icons { Icon }
import locale
import widgets/relative_time { RelativeTime }
import ../../src/askers
import ../../src/pickups
import ../../src/posts { PostPage }
import ../../src/requests
import ../../src/stars
import ./asking { AskForm, OpenRequest }
import ./badges { StatusBadge }
import ./layout { Shell }
import ./line { AskersSoFar, Line }
import ./pickup_box { PickupBox }
import ./picture { Picture }
import ./star_box { StarBox }

view PostScreen(id: Text) at "/posts/{id}" in Shell {
  live post = await Server.posts.one(id)
  live pickup = await Server.pickups.for_post(id)
  live request = await Server.requests.mine(id)
  live askers_so_far = await Server.askers.so_far(id)
  live ranked = await Server.askers.line(id)
  live star = await Server.stars.mine()

  <title>{@post.item.title}</title>
  <div class="post">
    <Heading post={@post}/>
    <About post={@post}/>
    <div class="stack panels">
      if @post.status is not :open {
        if not @ranked.is_empty() { <Line askers={@ranked}/> }
      } else if @post.is_mine {
        <AskersSoFar askers={@askers_so_far}/>
      } else if @request is some(request) {
        <OpenRequest id={id} request={request}/>
        <StarBox id={id} star={@star}/>
      } else {
        <AskForm post={@post}/>
      }
      if @pickup is some(pickup) {
        <PickupBox id={id} pickup={pickup} is_mine={@post.is_mine}/>
      }
      if @post.is_mine {
        <div class="row"><a class="button" href="/posts/{id}/edit">"Edit post"</a></div>
      }
    </div>
  </div>
}

view Heading(post: PostPage) {
  <header class="heading">
    <div class="row">
      <StatusBadge status={post.status}/>
      <span class="badge">{post.item.category.label}</span>
      <span class="badge">{post.item.condition.label}</span>
    </div>
    <h1>{post.item.title}</h1>
    <ul class="facts">
      if post.status is not :withdrawn | :removed {
        <li>
          <Icon name={icons.clock}/>
          "{if post.status is :open { "Closes" } else { "Closed" }} {locale.date_time(post.closes_at)}"
        </li>
      }
      <li>
        <Icon name={icons.users}/>
        if post.request_count == 0 {
          "No requests"
        } else {
          "{post.request_count.with_noun("neighbor", "neighbors")} asked"
        }
      </li>
      if not post.item.area.is_blank() { <li><Icon name={icons.map_pin}/>{post.item.area}</li> }
    </ul>
  </header>
}

view About(post: PostPage) {
  <div class="stack about">
    <div class="frame"><Picture category={post.item.category}/></div>
    if not post.item.description.is_blank() { <p class="description">{post.item.description}</p> }
    <p class="row muted">
      <Avatar name={post.giver}/>
      <span>"Posted by {post.giver}, " <RelativeTime at={post.posted_at} is_past={true}/></span>
    </p>
  </div>
}
