// One post. Each part asks the server what this person may see and do, and draws just that.
import avatar { Avatar }
import icons { Icon }
import locale
import widgets/relative_time { RelativeTime }
import ../../src/askers { Asker }
import ../../src/messages
import ../../src/offers { Handover }
import ../../src/pickups
import ../../src/posts { PostPage }
import ../../src/requests { MyRequest }
import ../../src/stars { Star }
import ./address_box { AddressBox }
import ./asking { AskForm, OpenRequest }
import ./badges { StatusBadge }
import ./conversation { Messages }
import ./giver_tools { GiverTools, RepostPanel }
import ./handover { HandoverPanel }
import ./layout { Shell }
import ./line { AskersSoFar, Line }
import ./moderation_buttons { RemoveButton, ReportButton, StrikeButton }
import ./panel { Panel }
import ./picture { Picture }
import ./standing { StandingPanel }
import ./star_box { StarBox }

view PostScreen(id: Text) at "/posts/{id}" in Shell {
  live post = await Server.posts.one(id)
  live address = await Server.pickups.for_post(id)
  live request = await Server.requests.mine(id)
  live askers_so_far = await Server.askers.so_far(id)
  live ranked = await Server.askers.line(id)
  live handover = await Server.offers.handover(id)
  live conversation = await Server.messages.for_post(id)
  live star = await Server.stars.mine()

  <title>{@post.item.title}</title>
  <div class="post" class.closed={@post.status is not :open}>
    <Heading post={@post}/>
    <About post={@post}/>
    <div class="stack panels">
      if @post.strike_reason is some(reason) {
        <Panel icon={icons.eraser} heading="An organizer struck out the pickup">
          <p class="note">{reason}</p>
          <p class="muted">
            "It no longer counts as a gift. Lines that are waiting for an offer move to match."
          </p>
        </Panel>
      }
      if @post.removal_reason is some(reason) {
        <Panel icon={icons.shield_x} heading="An organizer removed this post">
          <p class="note">{reason}</p>
        </Panel>
      } else if @post.is_mine {
        <GiverPanel post={@post} askers={@askers_so_far} handover={@handover}/>
      } else {
        <NeighborPanels post={@post} request={@request} star={@star}/>
      }
      if @address is some(address) {
        <AddressBox id={id} address={address} is_mine={@post.is_mine}/>
      }
      if @conversation is some(conversation) {
        <Messages id={id} conversation={conversation} key={conversation.asker_id}/>
      }
      if not @ranked.is_empty() { <Line askers={@ranked} status={@post.status}/> }
      <Buttons post={@post}/>
    </div>
  </div>
}

view Buttons(post: PostPage) {
  live has_giver_tools = post.is_mine and not post.status.is_finished
  live may_report = not post.is_mine and post.status is not :withdrawn | :removed

  if @has_giver_tools or @may_report or post.may_remove or post.recipient_to_strike is not none {
    <div class="row">
      if @has_giver_tools { <GiverTools post={post}/> }
      if @may_report { <ReportButton id={post.id}/> }
      if post.recipient_to_strike is some(name) { <StrikeButton id={post.id} recipient={name}/> }
      if post.may_remove {
        <RemoveButton id={post.id} item={post.item} photo_version={post.photo_version}/>
      }
    </div>
  }
}

view GiverPanel(post: PostPage, askers: List<Asker>, handover: Handover?) {
  match post.status {
    :open => <AskersSoFar askers={askers}/>
    :ranked | :offered => if handover is some(next) { <HandoverPanel handover={next}/> }
    :unclaimed => <RepostPanel post={post}/>
    :picked_up if post.strike_reason is none => {
      <Panel icon={icons.house_heart} heading="It found a good home">
        <p class="muted">"Thank you for passing it on."</p>
      </Panel>
    }
    :withdrawn => <Panel icon={icons.undo_2} heading="You withdrew this post"/>
    :picked_up | :removed => {}
  }
}

view NeighborPanels(post: PostPage, request: MyRequest?, star: Star?) {
  match (request, post.status) {
    (none, :open) => <AskForm post={post}/>
    (some(mine), :open) => {
      <OpenRequest id={post.id} request={mine}/>
      <StarBox id={post.id} star={star}/>
    }
    (some(mine), _) => <StandingPanel post={post} request={mine} star={star}/>
    (none, _) => {
      <Panel icon={icons.leaf} heading="This is no longer taking requests">
        <a href="/">"See what else is on the board"</a>
      </Panel>
    }
  }
}

view Heading(post: PostPage) {
  <header class="heading">
    <div class="row">
      <StatusBadge status={post.status} is_struck_out={post.strike_reason is not none}/>
      <span class="badge">{post.item.category.label}</span>
      <span class="badge">{post.item.condition.label}</span>
    </div>
    <h1>{post.item.title}</h1>
    <ul class="facts">
      if post.status is not :withdrawn | :removed {
        <li>
          <Icon name={icons.clock}/>
          "{if post.status is :open { "Closes" } else { "Closed" }} {locale.date_time(post.closes_at)}"
        </li>
      }
      <li>
        <Icon name={icons.users}/>
        if post.request_count == 0 {
          "No requests"
        } else {
          "{post.request_count.with_noun("neighbor", "neighbors")} asked"
        }
      </li>
      if not post.item.area.is_blank() { <li><Icon name={icons.map_pin}/>{post.item.area}</li> }
    </ul>
  </header>
}

view About(post: PostPage) {
  <div class="stack about">
    <div class="frame">
      <Picture id={post.id} photo_version={post.photo_version} category={post.item.category}/>
    </div>
    if not post.item.description.is_blank() { <p class="description">{post.item.description}</p> }
    <p class="row muted">
      <Avatar name={post.giver}/>
      <span>"Posted by {post.giver}, " <RelativeTime at={post.posted_at} is_past={true}/></span>
    </p>
  </div>
}
