// Everything that a neighbor has posted.
import icons { Icon }
import widgets/relative_time { RelativeTime }
import ../../src/activity { GiveawayRow }
import ./badges { StatusBadge }
import ./layout { Shell }
import ./offer_everything { OfferEverything }
import ./post_row { PostRow }

view GivingScreen() at "/giving" in Shell {
  live rows = await Server.activity.my_giveaways()

  <title>"My giveaways"</title>
  <header>
    <h1>"My giveaways"</h1>
    <div class="row">
      <OfferEverything has_anything={@rows.any(row => row.status is :ranked)}/>
      <a class="button primary" href="/give"><Icon name={icons.plus}/>"Give something"</a>
    </div>
  </header>
  if @rows.is_empty() {
    <p class="empty">
      "You haven't posted anything yet. What's gathering dust that a neighbor could use?"
    </p>
  }
  <Group heading="Waiting for you" rows={@rows.filter(row => row.status.needs_giver())}/>
  <Group heading="On the board" rows={@rows.filter(row => row.status is :open)}/>
  <Group heading="Earlier" rows={@rows.filter(row => row.status.is_finished)}/>
}

view Group(heading: Str, rows: List<GiveawayRow>) {
  if not rows.is_empty() {
    <section aria-label={heading}>
      <h2>{heading}</h2>
      <ul class="list">
        for row in rows key row.post.id { <Row row={row}/> }
      </ul>
    </section>
  }
}

view Row(row: GiveawayRow) {
  <PostRow post={row.post}>
    view badges() {
      <StatusBadge status={row.status} is_struck_out={row.post.strike_reason is not none}/>
    }
    "{row.request_count.with_noun("request", "requests")}"
    match row.status {
      :open => { " · Closes " <RelativeTime at={row.post.closes_at}/> }
      :ranked => " · {row.neighbor} is next"
      :offered => " · Offered to {row.neighbor}"
      :unclaimed => " · Post it again, or withdraw it"
      :picked_up => if row.post.strike_reason is none { " · Went to {row.neighbor}" }
      :withdrawn | :removed => {}
    }
  </PostRow>
}
