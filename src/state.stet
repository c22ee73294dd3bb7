// What the server saves. Rows are held in memory, and each change is synced to a log on disk before
// the reply is sent. rules.stet says how they may change, and invariants.stet how they agree.
import server/attachments
import server/members
import server/private_rows { Private }
import server/saved_state
import server/store
import ../share/address { PickupAddress }
import ./invariants
import ./post { Post, Stage }
import ./roles { Role }
import ./rules

pub type UserName = Text
  where not it.is_blank() and it.char_count() <= 100, "Enter a name of up to 100 characters."

pub type Note = Text where it.char_count() <= 500, "Keep your note to 500 characters."

// `number` says who asked first, even within a millisecond or if the clock is set back.
pub data Request { note: Note, asked_at: Moment, number: Int }

pub type MessageText = Text
  where not it.is_blank() and it.char_count() <= 500, "Write a message of up to 500 characters."

pub data Message { author_id: Text, text: MessageText, sent_at: Moment }

pub type Reason = Text
  where not it.is_blank() and it.char_count() <= 300, "Give a reason, in up to 300 characters."

pub type State {
  // By user id. Show these to others, and not email addresses.
  pub names: store.Table<Text, UserName> = store.Table(),
  pub posts: store.Table<Text, Post, store.InMemory, PostIndexes> = store.Table(),  // by id
  pub addresses: store.Table<Text, Private<AddressRow>> = store.Table(),            // by post id

  // By post id and asker id.
  pub requests: store.Table<(Text, Text), Request, store.InMemory, RequestIndexes> = store.Table(),
  pub requests_made: Int = 0,

  // The id of the post that each person last starred. It's by user id, so nobody can have two.
  pub stars: store.Table<Text, Text> = store.Table(),

  // By post id and message id. A message's owner is the asker who had the offer when it was sent.
  pub messages: store.Table<(Text, Text), Private<Message>> = store.Table(),

  // The reports that are waiting for an organizer, by post id and reporter id.
  pub reports: store.Table<(Text, Text), Reason> = store.Table(),
}

// Addresses are still saved under their first names, here and in AddressRow.
pub State is store.Tables { addresses as "pickups" }

// The page is sent a PickupAddress, and never the row, which may gain fields that it mustn't see.
pub data AddressRow { address: PickupAddress }

pub AddressRow is store.Row { address as "pickup" }

pub data PostIndexes { giver: store.Index<Text>, closing: store.Due, counts_for: store.Index<Text> }

pub PostIndexes is store.Indexes<Text, Post> {
  fn add_keys(edit self, _id: Text, post: Post) {
    @giver.add(post.giver_id)
    if post.stage is :open { @closing.add(post.closes_at) }
    if post.counted_pickup() is some(pickup) { @counts_for.add(pickup.asker_id) }
    if post.stage is :offered(offer) { @counts_for.add(offer.asker_id) }
  }
}

pub data RequestIndexes { asker: store.Index<Text> }

pub RequestIndexes is store.Indexes<(Text, Text), Request> {
  fn add_keys(edit self, key: (Text, Text), _request: Request) { @asker.add(key.1) }
}

// A gift is what a ranking counts: a pickup that isn't struck out, or an offer that's still held.
// Someone's total is counted from the posts, so it can't drift.
pub fn State.gifts_of(self, user_id: Str) -> Int {
  // A line and its rule both call this. So the claim looks at every post, and not at the index.
  spec counted = @posts.rows_with(it => it.counts_for, user_id)
  claim every id: Text {
    counted.has(id) == (@posts.row(id) is some(post) and is_gift_to(post, user_id))
  }

  claim result == min(counted.size(), 1 << 50)  // The store counts no higher.

  @posts.count_by(it => it.counts_for, user_id)
}

spec fn is_gift_to(post: Post, user_id: Str) -> Bool {
  (rules.pickup_of(post)?.asker_id == user_id and post.strike_reason is none)
    or (post.stage is :offered(offer) and offer.asker_id == user_id)
}

// Nobody needs a finished post's address or messages, so they aren't kept.
pub fn State.finish_post(edit self, id: Str, ending: Stage) {
  _ = @posts.update(id, post => {
    post.pickup_before_removal = post.recorded_pickup()
    post.stage = ending
  })

  @addresses.remove(id)
  _ = @messages.remove_range(:under(id))
}

pub fn State.copy_reports(edit self, from_id: Str, to_id: Str) {
  claim identical(self, State { ..old self, reports: @reports })
  claim every key: (Text, Text) {
    if key.0 == to_id and (old self).reports.has((from_id, key.1)) {
      @reports.row(key) == (old self).reports.row((from_id, key.1))
    } else {
      @reports.row(key) == (old self).reports.row(key)
    }
  }

  found = @reports.all().under(from_id).to_list()
  for done, (key, reason) in found {
    invariant every i in 0..done { @reports.row((to_id, found[i].0.1)) == found[i].1 }
    invariant every other: (Text, Text) {
      (other.0 == to_id and (old self).reports.has((from_id, other.1)))
        or @reports.row(other) == (old self).reports.row(other)
    }

    @reports.put((to_id, key.1), reason)
  }
}

pub const database = saved_state.Database<State>.new()

// Users sign in with an email address that they've shown is theirs. Their session is in a cookie.
pub const store_options: saved_state.Options = saved_state.Options {
  members: members.Options {
    token_transport: :cookie,
    names: :confirmed_emails,
    top_role: Role.admin.rank(),  // So that an admin who leaves can be removed by another.
  },
  files: attachments.Options { max_bytes_per_owner: 300_000_000, max_files_per_owner: 2_000 },
}

pub State is saved_state.Stored {
  keeps_members = true
  keeps_jobs = true
  keeps_files = true
  staff_role = Role.organizer.rank()  // The lowest rank for an export that takes `Staff`.

  // This runs after every change, whichever mutation, job or sign-up made it. If a rule is broken,
  // nothing is saved. Mutations check first and refuse in their own words, and a `proved require`
  // has `stet prove` show that they always do. A `guard_rule` is checked but not proved.
  //
  // The sections are those of rules.stet. They can't be functions of their own, since a
  // `proved require` is only proved of each mutation if it's written here.
  fn rules(before: State, after: State, edit tx: saved_state.Tx) {
    // A new table won't compile until it's listed here, as a reminder to give it rules.
    State {
      names: _,
      posts: _,
      addresses: _,
      requests: _,
      requests_made: _,
      stars: _,
      messages: _,
      reports: _,
    } = after

    // ## Names

    own_names = tx.keeps_rule(
      "only an organizer sets someone else's name",
      rules.names_are_own(before, after, tx),
    )
    proved require own_names

    // ## Posts

    own_posts =
      tx.keeps_rule("nobody posts in someone else's name", rules.posts_are_own(before, after, tx))
    proved require own_posts

    fixed_posts = tx.keeps_rule(
      "a post keeps its giver and its closing time",
      rules.posts_are_fixed(before, after),
    )
    proved require fixed_posts

    fair_times = tx.keeps_rule(
      "a post closes between an hour and 30 days after it's made",
      rules.posts_allow_time(before, after, tx),
    )
    proved require fair_times

    dated_posts =
      tx.keeps_rule("a post's time is when it was made", rules.posts_are_dated(before, after, tx))
    proved require dated_posts

    // There's nothing to prove here. No mutation counts posts, so this rule does the refusing, with
    // its `message`.
    tx.guard_rule(
      "nobody makes more than their share of posts",
      rules.posts_are_within_share(before, after, tx),
      message: "You can make up to 300 posts in 30 days.",
    )

    fair_edits = tx.keeps_rule(
      "only its giver edits a post, until it closes",
      rules.edits_are_fair(before, after, tx),
    )
    proved require fair_edits

    own_addresses = tx.keeps_rule(
      "only the giver sets a pickup address",
      rules.addresses_are_own(before, after, tx),
    )
    proved require own_addresses

    // ## Requests

    own_requests = tx.keeps_rule(
      "I ask in my own name, for someone else's item",
      rules.requests_are_own(before, after, tx),
    )
    proved require own_requests

    in_time = tx.keeps_rule(
      "requests don't change after closing",
      rules.requests_are_in_time(before, after, tx),
    )
    proved require in_time

    in_turn = tx.keeps_rule(
      "a new request comes after every earlier one",
      rules.requests_are_in_turn(before, after),
    )
    proved require in_turn

    dated_requests = tx.keeps_rule(
      "a request's time is when it was made",
      rules.requests_are_dated(before, after, tx),
    )
    proved require dated_requests

    // ## Stars

    own_stars = tx.keeps_rule(
      "I put my star on my own request, before closing or as I rejoin with it",
      rules.stars_are_own(before, after, tx),
    )
    proved require own_stars

    held_stars = tx.keeps_rule(
      "a star stays put while it counts in a line",
      rules.stars_are_held(before, after, tx),
    )
    proved require held_stars

    freed_stars = tx.keeps_rule(
      "a star comes back with its request",
      rules.stars_leave_with_requests(before, after),
    )
    proved require freed_stars

    // ## Lines

    fixed_lines = tx.keeps_rule(
      "a line is made after closing, and only an offer saves a new order",
      rules.lines_are_fixed(before, after, tx),
    )
    proved require fixed_lines

    fair_lines = tx.keeps_rule(
      "a line goes by star, fewest gifts and earliest request",
      rules.lines_are_in_order(before, after),
    )
    proved require fair_lines

    true_lines = tx.keeps_rule(
      "a line has each asker, with their real star and gifts",
      rules.lines_are_true(before, after),
    )
    proved require true_lines

    // ## Offers and places

    fair_offers = tx.keeps_rule(
      "the giver offers an item to the first in line",
      rules.offers_are_in_order(before, after, tx),
    )
    proved require fair_offers

    // This replays a change's offers in turn, so a proof would have to show that its loop agrees
    // with the one in `sharing.share_out`. What's proved instead is `offers.make_offer`'s claim,
    // that each offer saves the counts of its own moment.
    tx.guard_rule(
      "an offer goes by the gifts that each asker has at that moment",
      rules.offers_count_gifts(before, after),
    )

    safe_places = tx.keeps_rule(
      "I keep my place until I pass or my offer runs out",
      rules.places_are_kept(before, after, tx),
    )
    proved require safe_places

    own_rejoins = tx.keeps_rule(
      "only I put myself back in a line, and only in one that I left while waiting",
      rules.rejoins_are_own(before, after, tx),
    )
    proved require own_rejoins

    kept_offers =
      tx.keeps_rule("rejoining leaves an offer as it is", rules.rejoins_keep_offers(before, after))
    proved require kept_offers

    // ## Pickups and other endings

    true_pickups = tx.keeps_rule(
      "the giver records a pickup by whoever has the offer",
      rules.pickups_were_offered(before, after, tx),
    )
    proved require true_pickups

    dated_pickups = tx.keeps_rule(
      "a pickup's time is when it's recorded",
      rules.pickups_are_dated(before, after, tx),
    )
    proved require dated_pickups

    forward = tx.keeps_rule(
      "a post never reopens, and a finished one stays so",
      rules.stages_go_forward(before, after),
    )
    proved require forward

    kept_pickups = tx.keeps_rule(
      "a pickup stays on record, even if its post is removed",
      rules.pickups_are_kept(before, after),
    )
    proved require kept_pickups

    own_withdrawals =
      tx.keeps_rule("only its giver withdraws a post", rules.withdrawals_are_own(before, after, tx))
    proved require own_withdrawals

    // ## Messages

    own_messages = tx.keeps_rule(
      "only the two people in an offer send messages",
      rules.messages_are_in_offers(before, after, tx),
    )
    proved require own_messages

    kept_messages = tx.keeps_rule(
      "a message stays as it was sent until its post is finished",
      rules.messages_are_kept(before, after),
    )
    proved require kept_messages

    // ## Moderation

    fair_removals = tx.keeps_rule(
      "only an organizer removes a post",
      rules.removals_are_by_organizers(before, after, tx),
    )
    proved require fair_removals

    fair_strikes = tx.keeps_rule(
      "only an organizer who isn't its recipient strikes out a pickup, for good",
      rules.strikes_are_fair(before, after, tx),
    )
    proved require fair_strikes

    own_reports = tx.keeps_rule(
      "nobody reports in someone else's name",
      rules.reports_are_own(before, after, tx),
    )
    proved require own_reports

    kept_reports =
      tx.keeps_rule("only an organizer ends a report", rules.reports_are_kept(before, after, tx))
    proved require kept_reports

    moved_reports = tx.keeps_rule(
      "an item that's posted again keeps its reports",
      rules.reports_follow_items(before, after),
    )
    proved require moved_reports
  }

  // This runs after every change too. A new release also runs it on all the rows, and doesn't start
  // if one is broken. The proof about that start needs the lines that say that each check passed.
  fn invariants(before: State, after: State, edit checks: saved_state.Checks) {
    addresses_agree = invariants.addresses_match_posts(before, after)
    kept_addresses = checks.keeps_rule(
      "a post has its address until it's finished, and no longer",
      addresses_agree,
    )
    proved require kept_addresses
    proved require if checks.have_passed() { addresses_agree }
    proved require if invariants.addresses_are_valid(before) and checks.have_passed() {
      invariants.addresses_are_valid(after)
    }

    messages_agree = invariants.messages_end_with_posts(before, after)
    erased_messages = checks.keeps_rule("a finished post has no messages", messages_agree)
    proved require erased_messages
    proved require if checks.have_passed() { messages_agree }
    proved require if invariants.messages_are_valid(before) and checks.have_passed() {
      invariants.messages_are_valid(after)
    }

    stars_agree = invariants.stars_match_lines(before, after)
    single_stars = checks.keeps_rule("a star counts in one line at a time", stars_agree)
    proved require single_stars
    proved require if checks.have_passed() { stars_agree }
    proved require if invariants.stars_are_valid(before) and checks.have_passed() {
      invariants.stars_are_valid(after)
    }
  }
}
