// Everything that a neighbor has asked for.
import widgets/relative_time { RelativeTime }
import ../../src/activity { RequestRow }
import ./badges { StandingBadge }
import ./layout { Shell }
import ./post_row { PostRow }
import ./standing { place_in_line, places_can_change }
import ./star_box { StarIcon }

view RequestsScreen() at "/requests" in Shell {
  live rows = await Server.activity.my_requests()

  <title>"My requests"</title>
  <h1>"My requests"</h1>
  <dl class="stats">
    <div><dt>"Open requests"</dt><dd>"{@rows.count(row => row.standing.is_open)}"</dd></div>
    <div><dt>"Gifts received"</dt><dd>"{@rows.count(row => row.standing is :received)}"</dd></div>
    <div><dt>"Offers you hold"</dt><dd>"{@rows.count(row => row.standing is :offered)}"</dd></div>
    <div class="star">
      <dt>"Your star"</dt>
      <dd>
        if @rows.first_where(row => row.has_star) is some(starred) {
          <a href="/posts/{starred.post.id}">{starred.post.title}</a>
        } else {
          "Free"
        }
      </dd>
    </div>
  </dl>
  if @rows.is_empty() {
    <p class="empty">
      "You haven't asked for anything yet. " <a href="/">"See what's on the board"</a>
    </p>
  }
  <Group heading="Offered to you" rows={@rows.filter(row => row.standing is :offered)}/>
  <Group heading="Waiting to hear" rows={@rows.filter(row => row.standing is :asked | :waiting)}/>
  <Group heading="Earlier" rows={@rows.filter(row => not row.standing.is_open)}/>
}

view Group(heading: Str, rows: List<RequestRow>) {
  if not rows.is_empty() {
    <section aria-label={heading}>
      <h2>{heading}</h2>
      if rows.any(row => row.standing is :waiting) { <p class="muted">{places_can_change}</p> }
      <ul class="list">
        for row in rows key row.post.id { <Row row={row}/> }
      </ul>
    </section>
  }
}

view Row(row: RequestRow) {
  <PostRow post={row.post}>
    view badges() {
      if row.has_star { <span class="badge warning"><StarIcon/>"Your star"</span> }
      <StandingBadge standing={row.standing}/>
    }
    "From {row.giver}"
    match row.standing {
      :asked => { " · Closes " <RelativeTime at={row.post.closes_at}/> }
      :waiting => " · {place_in_line(row.ahead)}"
      :offered => " · Open it for the pickup address"
      else => {}
    }
  </PostRow>
}
