// Where organizers look after the board. For anyone else its queries are refused.
import calls
import locale
import router
import extra/data_table { DataTable, FilterOption, Query }
import extra/data_table/pagination { Pagination }
import widgets/tabs
import ../../share/progress { Status }
import ../../src/moderation
import ../../src/organize { ReportedPost }
import ./badges { StatusBadge }
import ./layout { Shell }
import ./moderation_buttons { RemoveButton }
import ./picture { Picture }

table Tab | label: Str {
  reports | "Reported"
  posts   | "All posts"
}

view OrganizeScreen(edit show: Tab = :reports, page: Int = 1) at "/organize" in Shell {
  live reported = await Server.moderation.reported(page)

  <title>"Organize"</title>
  <header>
    <h1>"Organize"</h1>
    <a class="button" href="/people">"People"</a>
  </header>
  <tabs.Tabs
    id="organize"
    aria-label="Posts"
    items={Tab.all}
    selected={@show}
    on.select={@show = value}
  >
    view label(choice) { {choice.label} }
  </tabs.Tabs>
  <tabs.Panel id="organize" class="stack">
    if @show is :posts {
      <AllPosts/>
    } else if @reported.posts.is_empty() {
      <p class="empty">"No reports are waiting."</p>
    } else {
      for post in @reported.posts { <ReportedCard post={post}/> }
      if @reported.page_count > 1 {
        <Pagination
          page={@reported.page}
          page_count={@reported.page_count}
          on.change={router.push("/organize?page={value}")}
        />
      }
    }
  </tabs.Panel>
}

view ReportedCard(post: ReportedPost) {
  live decision = calls.deciding_on(post)

  <article class="card media">
    <Picture
      id={post.id}
      photo_version={post.photo_version}
      category={post.item.category}
      is_small={true}
    />
    <div class="stack tight">
      <h2><a href="/posts/{post.id}">{post.item.title}</a></h2>
      <p class="row muted">
        "Posted by {post.giver}"
        if post.ending is some(ending) {
          <span class="badge">
            if ending is :picked_up { "Picked up" } else { {ending.label} }
          </span>
        }
      </p>
      for i, report in post.reports key i {
        <p class="note"><strong>"{report.reporter}: "</strong>{report.reason}</p>
      }
      if post.ending == :picked_up {
        <small class="hint">"If the pickup didn't happen, open the post to strike it out."</small>
      }
      <div class="row">
        <button
          aria-label="Keep {post.item.title}"
          on.click={await Server.moderation.dismiss(post.id, @decision.seen)}
        >
          "Keep"
        </button>
        <RemoveButton id={post.id} item={post.item} photo_version={post.photo_version}/>
      </div>
    </div>
  </article>
}

view AllPosts() {
  var query = Query {}
  live latest = Server.moderation.all_posts(@query, locale.zone_name() else "UTC")
  live found = calls.keep_previous(@latest)
  live statuses = Status.all.map(status => FilterOption { value: status.name, label: status.label })
  live columns = [
    data_table.column("title", "Item", cell_class: "wrap"),
    data_table.column("giver", "Giver"),
    data_table.column("status", "Status", options: @statuses),
    data_table.column("posted_at", "Posted"),
  ]
  live table = data_table.table(
    @found.value?.rows,
    post => post.id,
    @columns,
    @query,
    default_sort: "-posted_at",
    server_total: @found.value?.total else 0,
    is_loading: @found.is_stale,
    server_sorts: @columns.size,
    on.query: @query = value,
  )

  if @latest.failure is some(failure) { <p role="alert">{failure.message}</p> }
  <DataTable table={@table} label="All posts" empty="Nothing has been posted yet.">
    view cell(post, field) {
      match field {
        "title" => <a class="row-link" href="/posts/{post.id}">{post.title}</a>
        "status" => <StatusBadge status={post.status}/>
        "posted_at" => "{locale.moment_date(post.posted_at)}"
        else => "{@table.cell_text(post, field)}"
      }
    }
  </DataTable>
}
