// Where an asker stands once a post has closed.
import calls
import icons
import locale
import widgets/dialog
import ../../src/offers
import ../../src/posts { PostPage }
import ../../src/requests { MyRequest }
import ../../src/stars { Star }
import ./panel { Panel }
import ./rejoin { RejoinPanel }

pub view StandingPanel(post: PostPage, request: MyRequest, star: Star?) {
  live decision = calls.deciding_on(request.standing)

  fn pass(warning: Text) {
    detail = "{warning} Passing doesn't count against you."
    if await dialog.confirm("Give up your place?", detail: detail, accept: "Give it up") {
      await Server.offers.pass(post.id, @decision.seen)
    }
  }

  match request.standing {
    :asked | :waiting => {
      <Panel icon={icons.hourglass} heading={place_in_line(request.ahead)}>
        <p class="muted">"If {post.giver} offers it to you, the pickup address will be here."</p>
        <p class="muted">{places_can_change}</p>
        <button on.click={await pass(leaving_warning(request))}>"Leave the line"</button>
      </Panel>
    }
    :offered => {
      <Panel
        icon={icons.party_popper}
        heading="{post.giver} has offered it to you"
        is_urgent={true}
      >
        if request.held_until is some(end) {
          <p>
            "It's held for you until {locale.date_time(end, :month_and_day)}. After that, they may move on."
          </p>
        }
        <button on.click={await pass(declining_warning)}>"I no longer need it"</button>
      </Panel>
    }
    :received => <Panel icon={icons.house_heart} heading="It's yours">
      <p class="muted">"{post.giver} recorded your pickup. Enjoy it!"</p>
    </Panel>
    :struck_out => {}  // The post's screen says so, with the reason.
    :passed if request.may_rejoin => {
      <RejoinPanel id={post.id} brings_star={request.has_star_in_line} star={star}/>
    }
    :passed => <Outcome heading="You passed on this"/>
    :missed => <Outcome heading="It wasn't picked up, so {post.giver} moved on"/>
    :went_to_another => <Outcome heading="This one went to another home"/>
    :called_off => <Outcome heading="This is no longer available"/>
  }
}

const declining_warning = "It goes to the next in line, and you can't rejoin."

fn leaving_warning(request: MyRequest) -> Text {
  warning = "You can rejoin until the item is gone."
  if not request.has_star_in_line { return warning }
  "{warning} You'd come back with your star, so you can't while it's held in another line."
}

pub const places_can_change = "Offers count as gifts, so your place in a line can change."

pub fn place_in_line(ahead: Int) -> Text {
  if ahead == 0 {
    "You're next in line"
  } else {
    "{ahead.with_noun("neighbor", "neighbors")} ahead of you"
  }
}

view Outcome(heading: Str) {
  <Panel icon={icons.leaf} heading={heading}>
    <p class="muted">"It doesn't count as a gift, so it won't affect your next request."</p>
    <a href="/">"See what else is on the board"</a>
  </Panel>
}
