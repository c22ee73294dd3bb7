// What the screens share.
import avatar { Avatar }
import icons { Icon }
import router
import widgets/dialog
import widgets/menus
import widgets/toasts
import ../../src/account
import ../../src/activity
import ./sign_in { SignInAgain }

// Goes around every screen.
pub view Layout(children: view()) {
  <title>"Free to a Good Home"</title>
  if Server.session_ended { <SignInAgain/> }

  // An invisible screen keeps its typing and its scroll position.
  <div class.signed-out={Server.session_ended}>children()</div>
  <dialog.ConfirmDialog/>
  <toasts.ToastList/>

  // The last title wins, and the screen's may be private.
  if Server.session_ended { <title>"Sign in again"</title> }
}

// Goes around the screens that need an account.
pub view Shell(children: view()) in Layout {
  live name = await Server.account.my_name()
  live is_organizer = await Server.account.is_organizer()
  live to_do = await Server.activity.to_do()

  task live { await Server.follow_changes() }

  <div class="shell">
    <header>
      <a class="brand" href="/" aria-label="Free to a Good Home">
        <Icon name={icons.house_heart}/><span>"Free to a Good Home"</span>
      </a>
      <nav>
        <NavLink to="/" icon={icons.layout_grid}>"Board"</NavLink>
        <NavLink to="/requests" icon={icons.hand} count={@to_do.offers}>"My requests"</NavLink>
        <NavLink to="/giving" icon={icons.gift} count={@to_do.giveaways}>"My giveaways"</NavLink>
        <NavLink to="/how-it-works" icon={icons.scale}>"How it works"</NavLink>
        if @is_organizer {
          <NavLink to="/organize" icon={icons.shield} count={@to_do.reports}>"Organize"</NavLink>
        }
      </nav>
      <AccountMenu name={@name} is_organizer={@is_organizer}/>
    </header>
    <main class="flow">children()</main>
  </div>
}

// `count` is how many things there are waiting for this person.
view NavLink(to: Href, icon: icons.Drawing, count: Int = 0, children: view()) {
  live is_current = "/{router.segments().first() else ""}" == to

  <a href={to} aria-current={if @is_current { "page" }}>
    <span class="nav-icon">
      <Icon name={icon}/>
      if count > 0 { <span class="count">"{count}"</span> }
    </span>
    children()
  </a>
}

view AccountMenu(name: Str, is_organizer: Bool) {
  <div class="row">
    <menus.Menu aria-label="Account menu" class="ghost account-menu">
      view label() {
        <Avatar name={name}/>
        <span class="wide-only">{name}</span>
      }
      <menus.MenuLink href="/account">"Your account"</menus.MenuLink>
      if is_organizer { <menus.MenuLink href="/people">"People"</menus.MenuLink> }
      <menus.MenuItem on.click={Server.sign_out("/")}>"Sign out"</menus.MenuItem>
    </menus.Menu>
  </div>
}

// An input and its label. If what's typed is refused, Stet puts the reason after the label, inside
// the div.
pub view Field(label: Str, hint: Str = "", ...input) {
  <div>
    <label>{label} <input .../></label>
    if not hint.is_empty() { <small class="hint">{hint}</small> }
  </div>
}
