// The first screen, with everything that's up for asking.
import icons { Icon }
import extra/data_table/pagination { Pagination }
import widgets/relative_time { RelativeTime }
import ../../share/item { Category }
import ../../src/board { Card, Search }
import ./layout { Shell }
import ./picture { Picture, icon_for }
import ./star_box { StarIcon }

view BoardScreen(
  edit search: Search = "",
  edit category: Category? = none,
  edit page: Int = 1,
) at "/" in Shell {
  live found = await Server.board.list(@search, @category, @page)

  <header>
    <hgroup>
      <h1>"Looking for a good home"</h1>
      <p>"There's no need to rush. Ask any time before a post closes."</p>
    </hgroup>
    <a class="button primary" href="/give"><Icon name={icons.plus}/>"Give something"</a>
  </header>
  <div class="filters">
    <input
      type="search"
      aria-label="Search"
      placeholder="Search the board"
      maxlength="200"
      value={edit @search}
      on.input={@page = 1}
    />
    <CategoryChips chosen={@category} on.choose={(@category, @page) = (value, 1)}/>
  </div>
  if @found.total > 0 {
    <p class="muted total">"{@found.total.with_noun("thing", "things")}, closing soonest first"</p>
    <ul class="cards">
      for card in @found.cards { <PostCard card={card}/> }
    </ul>
  } else if @search.is_blank() and @category is none {
    <p class="empty">"Nothing is up for asking right now. Is there something you could pass on?"</p>
  } else {
    <p class="empty">"Nothing matches. Try another word or category."</p>
  }
  if @found.page_count > 1 {
    <Pagination page={@found.page} page_count={@found.page_count} on.change={@page = value}/>
  }
}

view CategoryChips(chosen: Category?, on.choose: Category?) {
  <div class="chips" role="group" aria-label="Category">
    <button aria-pressed={chosen is none} on.click={on.choose(none)}>"Everything"</button>
    for category in Category.all {
      <button aria-pressed={chosen == category} on.click={on.choose(category)}>
        <Icon name={icon_for(category)}/>
        {category.label}
      </button>
    }
  </div>
}

view PostCard(card: Card) {
  <li class="post-card">
    <Picture id={card.id} photo_version={card.photo_version} category={card.item.category}/>
    if card.tie is some(tie) {
      <span class="badge corner">
        match tie {
          :giving => "Your post"
          :asked => "You asked"
          :starred => { <StarIcon/> "Your star" }
        }
      </span>
    }
    <div class="words">
      <h2><a href="/posts/{card.id}">{card.item.title}</a></h2>
      <p class="muted">
        {card.giver}
        if not card.item.area.is_blank() { " · {card.item.area}" }
      </p>
      <p class="facts">
        <span>"Closes " <RelativeTime at={card.closes_at}/></span>
        <span class="muted asked">
          if card.request_count == 0 { "None asked" } else { "{card.request_count} asked" }
        </span>
      </p>
    </div>
  </li>
}
