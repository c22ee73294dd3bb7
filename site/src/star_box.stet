// Where a neighbor puts their star on a request, or takes it off.
import calls
import icons { Icon }
import ../../src/stars { Star }

pub view StarIcon(is_lit: Bool = true) { <Icon name={icons.star} class.lit-star={is_lit}/> }

pub view StarBox(id: Text, star: Star?) {
  live decision = calls.deciding_on(star)
  live is_here = star?.post_id == id

  <section class="card media" class.starred={@is_here} aria-label="Your star">
    <span class="emblem gold"><StarIcon is_lit={@is_here}/></span>
    <div class="stack tight">
      match star {
        none => {
          <h2>"Is this the one that matters most?"</h2>
          <p class="muted">
            "You have one star. It puts you ahead of everyone who didn't use theirs here."
          </p>
          <button on.click={await Server.stars.place(id, @decision.seen)}>
            "Put my star here"
          </button>
        }
        some(_) if @is_here => {
          <h2>"Your star is on this"</h2>
          <p>
            "You can move it until the post closes. After that, you get it back once your request is decided."
          </p>
          <button on.click={await Server.stars.take_off(id)}>"Take my star off"</button>
        }
        some(elsewhere) => {
          <h2>"Your star is on " <a href="/posts/{elsewhere.post_id}">{elsewhere.title}</a></h2>
          if elsewhere.is_held {
            <p class="muted">"It stays there until that's decided, or you leave its line."</p>
          } else {
            <p class="muted">"It can be on only one request at a time."</p>
            <button on.click={await Server.stars.place(id, @decision.seen)}>
              "Move my star here"
            </button>
          }
        }
      }
    </div>
  </section>
}
