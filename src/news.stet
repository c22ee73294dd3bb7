// Emails a neighbor when there's something for them to do, so that nobody has to watch the board.
// Mail outlasts an offer, so it never has a pickup address or a message in it.
import error
import json { Json }
import smtp
import server/jobs
import server/mail
import server/saved_state { Tx }
import ./mail_settings { Mailer }
import ./post { Post }
import ./state { database }

pub table News    | subject: Str                           | advice: Str {
  closed          | "Your post has closed"                 | "See who asked, and what to do next."
  offered         | "You've been offered something"        | "It's held for you for 24 hours."
  passed          | "A neighbor has passed on your offer"  | "See who's next in line."
  offer_ended     | "An offer to you has ended"            | "Please don't go to pick it up."
  messaged        | "You have a message about a pickup"    | "Read it and reply on the post."
  removed         | "An organizer has removed your post"   | "The post has their reason."
  address_changed | "The pickup details have changed"      | "Check the address and directions."
  picked_up       | "Your pickup now counts as a gift"     | "If it didn't happen, you can report the post."
  struck_out      | "An organizer has struck out a pickup" | "It no longer counts as a gift. See why."
}

pub News is Json

data Letter { news: News, user_id: Text, post_id: Text }

Letter is Json { is_saved = true }

data Letters {}

Letters is jobs.Queue {
  name = "news"
  Value = Letter
}

// The email is saved with the change that caused it, so a crash or an outage doesn't lose it.
pub fn tell(edit tx: Tx, user_id: Str, news: News, post_id: Str) {
  Letters {}.add(edit tx, user_id, Letter { news, user_id, post_id })
}

// Keeps whoever had the offer from making the trip. `post` is as it was before the change.
pub fn call_off_offer(edit tx: Tx, post: Post, post_id: Str) {
  if post.stage is :offered(offer) { tell(edit tx, offer.asker_id, :offer_ended, post_id) }
}

// Sends the emails until the server stops. account_mail.stet logs what's wrong with the settings.
pub fn send_all() {
  (mailer, site_url) = (mail_settings.mailer(), mail_settings.site_url()) catch _ { return }
  Letters {}.run_calls(database, :one_peer, job => send(mailer, site_url, job.value, job.added_at))
}

// If this fails, it's called again later, by when the offer may have ended.
fn send(mailer: Mailer, site_url: Href, letter: Letter, written_at: Moment) {
  member = database.members().get(letter.user_id) else return
  post = database.state().posts.get(letter.post_id) else return
  if member.disabled or not is_current(letter, written_at, post) { return }

  address =
    smtp.Address.parse_international(member.name) else fail jobs.give_up(error.other("bad address"))
  (title, link): (Str, Href) = if hides_post(letter, post) {
    ("A removed post", "{site_url}/requests")
  } else {
    (post.item.title, "{site_url}/posts/{letter.post_id}")
  }

  message = smtp.Mail {
    sender: smtp.Mailbox { name: "Free to a Good Home", address: mailer.sender },
    to: [smtp.Mailbox { name: "", address }],
    subject: letter.news.subject,
    text: "{letter.news.subject}: {title}\n\n{letter.news.advice}\n\n{link}\n",
  }

  with mail.Transport = mailer.relay { jobs.require_sent(mail.try_send("", message)) }
}

// A removed post is kept from its askers, but they have to know which offer has ended.
fn hides_post(letter: Letter, post: Post) -> Bool {
  post.stage is :removed(_) and letter.user_id != post.giver_id and letter.news is not :offer_ended
}

// An offer's messages and address go when it ends, and a pickup can be struck out. The other news
// is of something that can't be undone.
fn is_current(letter: Letter, written_at: Moment, post: Post) -> Bool {
  match letter.news {
    :messaged if letter.user_id == post.giver_id =>
      post.stage is :offered(offer) and offer.at <= written_at
    :offered | :messaged | :address_changed => post.is_offered_to(letter.user_id)
    :picked_up => post.counted_pickup() is not none
    :closed | :passed | :offer_ended | :removed | :struck_out => true
  }
}
