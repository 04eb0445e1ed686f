// The frames that go around the screens.
import avatar { Avatar }
import icons { Icon }
import router
import widgets/dialog
import widgets/toasts
import ../../src/account
import ./sign_in { SignInAgain }

// Goes around every screen.
pub view Layout(children: view()) {
  <title>"Room board"</title>
  if Server.session_ended { <SignInAgain/> }

  // An invisible screen keeps its typing and its scroll position.
  <div class.signed-out={Server.session_ended}>children()</div>
  <dialog.ConfirmDialog/>
  <toasts.ToastList/>

  // The last title wins, and the screen's may be private.
  if Server.session_ended { <title>"Sign in again"</title> }
}

// Goes around the screens that need no account.
pub view Lobby(children: view()) in Layout { <LobbyFrame>children()</LobbyFrame> }

pub view LobbyFrame(children: view()) {
  <div class="lobby">
    <aside>
      <Icon name={icons.concierge_bell}/>
      <strong>"Room board"</strong>
      <p>"Prepare every room as if it will all be checked. Earn trust, one task at a time."</p>
    </aside>
    <main class="stack">children()</main>
  </div>
}

// Goes around the screens that need an account.
pub view Shell(children: view()) in Layout {
  live me = await Server.account.me()

  task live { await Server.follow_changes() }

  <div class="shell">
    <header>
      <a class="brand" href="/"><Icon name={icons.concierge_bell}/>"Room board"</a>
      <nav>
        <NavLink section="" href="/"><Icon name={icons.layout_grid}/>"Board"</NavLink>
        if @me.duties.has(:prepare) {
          <NavLink section="students" href="/students/{@me.id}">
            <Icon name={icons.trending_up}/>"My progress"
          </NavLink>
        }
        if @me.duties.has(:front_desk) {
          <NavLink section="repairs" href="/repairs"><Icon name={icons.wrench}/>"Repairs"</NavLink>
        }
        if @me.duties.has(:instruct) {
          <NavLink section="students" href="/students">
            <Icon name={icons.graduation_cap}/>"Students"
          </NavLink>
          <NavLink section="tasks" href="/tasks"><Icon name={icons.list_checks}/>"Tasks"</NavLink>
          <NavLink section="rooms" href="/rooms"><Icon name={icons.door_open}/>"Rooms"</NavLink>
          <NavLink section="people" href="/people"><Icon name={icons.users}/>"People"</NavLink>
        }
      </nav>
      <div class="row">
        <a class="me" href="/account" aria-label="Your account">
          <Avatar name={@me.name}/>
          <span class="wide-only">{@me.name}</span>
        </a>
        <button class="ghost small" on.click={Server.sign_out("/")}>"Sign out"</button>
      </div>
    </header>
    <main class="flow">children()</main>
  </div>
}

view NavLink(section: Str, children: view(), ...a) {
  <a aria-current={if (router.segments().first() else "") == section { "page" }} ...>
    children()
  </a>
}

// An input and its label. If what's typed is refused, Stet puts the reason after the label, inside
// the div.
pub view Field(label: Str, ...input) {<div><label>{label} <input .../></label></div>}
