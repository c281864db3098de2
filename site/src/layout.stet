// What the screens share.
import avatar { Avatar }
import drafts
import icons { Icon }
import router
import widgets/dialog
import widgets/menus
import widgets/toasts
import ../../src/account
import ./sign_in { SignInAgain }

// Goes around every screen.
pub view Layout(children: view()) {
  <title>"One Memo"</title>
  if Server.session_ended { <SignInAgain/> }

  // An invisible screen keeps its typing and its scroll position.
  <div class.signed-out={Server.session_ended}>
    children()
    <drafts.UnsavedDrafts/>
    <dialog.ConfirmDialog/>
    <toasts.ToastList/>
  </div>

  // The last title wins, and the screen's may be private.
  if Server.session_ended { <title>"Sign in again"</title> }
}

// Goes around the screens that need no account.
pub view Doorway(children: view()) in Layout { <Welcome>children()</Welcome> }

pub view Welcome(children: view()) {
  <main class="flow doorway">
    <p class="brand"><Icon name={icons.mails}/>"One Memo"</p>
    <p class="muted">"One memo from head office, in each store's own wording."</p>
    children()
  </main>
}

// Goes around the screens that need an account.
pub view Shell(children: view()) in Layout {
  live me = await Server.account.me()

  task live { await Server.follow_changes() }

  <div class="shell">
    <header>
      <a class="brand" href={if @me.role is :manager { "/" } else { "/memos" }}>
        <Icon name={icons.mails}/>"One Memo"
      </a>
      if @me.role is not :manager { <HeadOfficeNav/> }
      <div class="row"><AccountMenu name={@me.name}/></div>
    </header>
    <main class="flow">children()</main>
  </div>
}

view HeadOfficeNav() {
  live section = router.segments().first() else ""

  <nav>
    <a href="/memos" aria-current={if @section == "memos" { "page" }}>
      <Icon name={icons.file_text}/>
      "Memos"
    </a>
    <a href="/overdue" aria-current={if @section == "overdue" { "page" }}>
      <Icon name={icons.clock}/>
      "Overdue"
    </a>
    <a href="/stores" aria-current={if @section == "stores" { "page" }}>
      <Icon name={icons.store}/>
      "Stores"
    </a>
    <a href="/people" aria-current={if @section == "people" { "page" }}>
      <Icon name={icons.users}/>
      "People"
    </a>
  </nav>
}

view AccountMenu(name: Str) {
  <menus.Menu class="ghost" aria-label="Account of {name}">
    view label() {
      <Avatar name={name}/>
      <span class="wide-only">{name}</span>
    }
    <menus.MenuLink href="/account">"Change password"</menus.MenuLink>
    <menus.MenuItem on.click={Server.sign_out("/")}>"Sign out"</menus.MenuItem>
  </menus.Menu>
}

// An input and its label. If what's typed is refused, Stet puts the reason after the label, inside
// the div.
pub view Field(label: Str, ...input) {<div><label>{label} <input .../></label></div>}

pub view BackLink(children: view(), ...a) {
  <a class="back-link" ...><Icon name={icons.arrow_left}/>children()</a>
}
