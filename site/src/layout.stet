// What the screens share.
import avatar { Avatar }
import icons { Icon }
import router
import widgets/dialog
import widgets/menus
import widgets/toasts
import widgets/tooltips
import ../../src/account { Me }
import ../../src/due
import ./sign_in { SignInAgain }

// Goes around every screen, including the sign-in form.
pub view Layout(children: view()) {
  <title>"Coterm"</title>
  if Server.session_ended { <SignInAgain/> }

  // An invisible screen keeps its typing and its scroll position.
  <div class.signed-out={Server.session_ended}>children()</div>

  // The last title wins, and the screen's may be private.
  if Server.session_ended { <title>"Sign in again"</title> }
}

// Goes around the screens that need an account.
pub view Shell(children: view()) in Layout {
  live me = await Server.account.me()

  task live { await Server.follow_changes() }

  <div class="shell">
    <header>
      <Brand/>
      <nav>
        <a href="/" aria-current={if current_section() == "plans" { "page" }}>
          <Icon name={icons.calendar_range}/>"Plans"
        </a>
        <NavLink section="contracts"><Icon name={icons.file_text}/>"Contracts"</NavLink>
        <NavLink section="due">
          <Icon name={icons.calendar_clock}/>"Due"
          if @me.may_plan or @me.department is not none { <DueCount/> }
        </NavLink>
        if @me.may_plan {
          <NavLink section="categories"><Icon name={icons.tags}/>"Categories"</NavLink>
        }
        if @me.is_admin {
          <NavLink section="departments"><Icon name={icons.landmark}/>"Departments"</NavLink>
          <NavLink section="people"><Icon name={icons.users}/>"People"</NavLink>
        }
      </nav>
      <AccountMenu me={@me}/>
    </header>
    <main class="flow">children()</main>
  </div>
  <dialog.ConfirmDialog/>
  <toasts.ToastList/>
  <tooltips.Tooltips/>
}

fn current_section() -> Text { router.segments().first() else "plans" }

view NavLink(section: Str, children: view()) {
  <a href="/{section}" aria-current={if current_section() == section { "page" }}>
    children()
  </a>
}

view DueCount() {
  live count = Server.due.count_pressing()

  if @count is some(count) and count > 0 {
    <span class="badge due-count">{count.with_commas()}</span>
  }
}

view Brand() {
  <a class="brand" href="/"><Icon name={icons.align_end_vertical}/>"Coterm"</a>
}

view AccountMenu(me: Me) {
  <div class="row">
    <menus.Menu class="ghost account-menu" aria-label="Your account">
      view label() {
        <Avatar name={me.name}/>
        <span class="who">
          <span>{me.name}</span>
          <small>
            if me.department is some(department) {
              "Buyer for {department.name}"
            } else {
              {me.role.label}
            }
          </small>
        </span>
      }
      <menus.MenuLink href="/account">"Change password"</menus.MenuLink>
      <menus.MenuItem on.click={Server.sign_out("/")}>"Sign out"</menus.MenuItem>
    </menus.Menu>
  </div>
}

// The frame for what's shown outside the Shell, such as the sign-in form.
pub view Doorway(children: view()) {
  <main class="flow narrow doorway"><Brand/>children()</main>
}

pub view VisitorLayout(children: view()) in Layout { <Doorway>children()</Doorway> }

// An input and its label. If what's typed is refused, Stet puts the reason after the label, inside
// the div.
pub view Field(label: Str, ...input) {<div><label>{label} <input .../></label></div>}

pub view FormButtons(accept: Str, on.cancel) {
  <footer>
    <button type="button" on.click={on.cancel()}>"Cancel"</button>
    <button class="primary">{accept}</button>
  </footer>
}
