// The frames that go around the screens.
import avatar { Avatar }
import icons { Icon }
import router
import widgets/dialog
import widgets/toasts
import widgets/tooltips
import ../../src/account
import ./sign_in { SignInAgain }

// Goes around everything.
pub view Layout(children: view()) {
  <title>"Board Interests"</title>
  if Server.session_ended { <SignInAgain/> }

  // An invisible screen keeps its typing and its scroll position.
  <div class.signed-out={Server.session_ended}>children()</div>

  // The last title wins, and the screen's may be private.
  if Server.session_ended { <title>"Sign in again"</title> }
}

// Goes around the screens that need no account.
pub view LobbyLayout(children: view()) in Layout { <Lobby>children()</Lobby> }

pub view Lobby(children: view()) {
  <div class="lobby">
    <aside>
      <Icon name={icons.scale}/>
      <h2>"Board Interests"</h2>
      <p>
        "Declare your ties once a year. Know before each meeting who steps out, and whether the rest can decide."
      </p>
    </aside>
    <main class="stack">children()</main>
  </div>
}

// Goes around the screens that need one.
pub view Shell(children: view()) in Layout {
  live me = await Server.account.me()

  // Shows what the others have done meanwhile.
  task live { await Server.follow_changes() }

  <div class="shell side">
    <header>
      <a class="brand" href="/"><Icon name={icons.scale}/>"Board Interests"</a>
      <nav>
        <NavLink section="meetings" href="/"><Icon name={icons.calendar_days}/>"Meetings"</NavLink>
        if @me.is_on_board {
          <NavLink section="declaration" href="/declaration">
            <Icon name={icons.file_pen_line}/>"Declaration"
            if @me.unanswered > 0 {
              <span class="badge warning" title="Still to answer">"{@me.unanswered}"</span>
            }
          </NavLink>
        }
        if @me.is_secretary {
          <NavLink section="register" href="/register">
            <Icon name={icons.book_open}/>"Register"
          </NavLink>
          <NavLink section="organizations" href="/organizations">
            <Icon name={icons.building_2}/>"Organizations"
          </NavLink>
          <NavLink section="board" href="/board"><Icon name={icons.users}/>"Board"</NavLink>
        }
      </nav>
      <div class="row">
        <a class="person" href="/account" aria-label="Your account">
          <Avatar name={@me.name}/><span class="wide-only">{@me.name}</span>
        </a>
        <button
          class="ghost icon end"
          aria-label="Sign out"
          title="Sign out"
          on.click={Server.sign_out("/")}
        >
          <Icon name={icons.log_out}/>
        </button>
      </div>
    </header>
    <main class="flow">children()</main>
  </div>
  <dialog.ConfirmDialog/>
  <toasts.ToastList/>
  <tooltips.Tooltips/>
}

view NavLink(section: Str, children: view(), ...a) {
  <a aria-current={if (router.segments().first() else "meetings") == section { "page" }} ...>
    children()
  </a>
}
