const names: List<Text> = ["bo", "cy", "di"]

// Bo, Cy and Di are in line, in that order, and Bo has passed.
fn post_at(stage: Stage) -> Post {
  at = Moment.epoch()
  line = List.filled_by(3, i => Place { asker_id: names[i], has_star: false, gifts: 0, number: i })
  var post = Post {
    giver_id: "ann",
    item: Item { title: "Lamp" },
    posted_at: at,
    closes_at: at + 2h,
    stage,
    line,
  }

  post.exits["bo"] = :passed
  post
}

fn standings(stage: Stage) -> List<Standing> { names.map(name => post_at(stage).standing_of(name)) }

test "a post takes requests up to its closing time, but not at it" {
  post = post_at(:open)
  expect post.is_taking_requests(post.closes_at - 1ms)
  expect not post.is_taking_requests(post.closes_at)
}

test "setting the clock back doesn't reopen a post" {
  expect not post_at(:ranked).is_taking_requests(Moment.epoch())
}

test "each asker's standing follows the post's stage" {
  turn = Turn { asker_id: "cy", at: Moment.epoch() }
  expect standings(:ranked) == [:passed, :waiting, :waiting]
  expect standings(:offered(turn)) == [:passed, :offered, :waiting]
  expect standings(:picked_up(turn)) == [:passed, :received, :went_to_another]
  expect standings(:removed("Spam")) == [:passed, :called_off, :called_off]
}

test "the line skips those who have left it, until nobody is left" {
  var post = post_at(:ranked)
  post.exits["di"] = :passed
  expect post.first_waiting_in(post.line) == "cy" and post.status() is :ranked
  post.exits["cy"] = :missed
  expect post.first_waiting_in(post.line) is none and post.status() is :unclaimed
}
