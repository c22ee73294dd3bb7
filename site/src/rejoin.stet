// The way back into a line, for someone who left it while waiting.
import calls
import icons
import ../../src/rejoining
import ../../src/stars { Star }
import ./panel { Panel }

// `star` is where their star is now. It matters only if it `brings_star` back to this post.
pub view RejoinPanel(id: Text, brings_star: Bool, star: Star?) {
  live star_to_move = if brings_star { star } else { none }
  live decision = calls.deciding_on(@star_to_move)

  <Panel icon={icons.undo_2} heading="You left this line">
    <p class="muted">"You can rejoin until the item is gone, as if you'd never left."</p>
    if @star_to_move is some(elsewhere) {
      <p>
        "You'd come back with your star, which is now on "
        <a href="/posts/{elsewhere.post_id}">{elsewhere.title}</a>
        if elsewhere.is_held {
          ". It stays there until that's decided, or you leave its line, so you can't rejoin yet."
        } else {
          ". Rejoining takes it off that request."
        }
      </p>
    } else if brings_star {
      <p>"You'd come back with your star."</p>
    }
    <button
      disabled={@star_to_move?.is_held == true}
      on.click={await Server.rejoining.rejoin(id, @decision.seen)}
    >
      "Rejoin the line"
    </button>
  </Panel>
}
