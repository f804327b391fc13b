// The frames that go around the screens.
import avatar { Avatar }
import icons { Icon }
import router
import widgets/dialog
import widgets/toasts
import ../../src/account { Me }
import ./sign_in { SignInAgain }

// Goes around every screen.
pub view Layout(children: view()) {
  <title>"Return This Container First"</title>
  if Server.session_ended { <SignInAgain/> }

  // An invisible screen keeps its typing and its scroll position.
  <div class.signed-out={Server.session_ended}>children()</div>

  // The last title wins, and the screen's may be private.
  if Server.session_ended { <title>"Sign in again"</title> }
}

// Goes around the screens that a visitor can open.
pub view VisitorLayout(children: view()) in Layout {
  <main class="flow narrow">children()</main>
}

// Goes around the screens that need an account.
pub view Shell(children: view()) in Layout {
  live me = await Server.account.me()

  task live { await Server.follow_changes() }

  <div class="shell side">
    <header>
      <a class="brand" href="/"><Icon name={icons.anchor}/>"Return First"</a>
      <Navigation me={@me}/>
      <div class="row account">
        <a href="/account" aria-label="Your account">
          <Avatar name={@me.name}/><span class="wide-only">{@me.name}</span>
        </a>
        <button class="ghost small" on.click={Server.sign_out("/")}>"Sign out"</button>
      </div>
    </header>
    <main class="flow">children()</main>
  </div>
  <dialog.ConfirmDialog/>
  <toasts.ToastList/>
}

view Navigation(me: Me) {
  <nav>
    if me.employer is not none {
      <NavLink section="" icon={icons.list_ordered} label="Plan"/>
    }
    <NavLink section="containers" icon={icons.container} label="Containers"/>
    <NavLink section="returned" icon={icons.undo_2} label="Returned"/>
    <NavLink section="invoices" icon={icons.receipt_text} label="Invoices"/>
    if me.employer is not none {
      <NavLink section="terms" icon={icons.file_text} label="Terms"/>
    }
    <NavLink section="closures" icon={icons.calendar_off} label="Closures"/>
    if me.is_agent {
      <NavLink section="removed" icon={icons.trash_2} label="Removed"/>
      <NavLink section="importers" icon={icons.building_2} label="Importers"/>
      <NavLink section="people" icon={icons.users} label="People"/>
    }
    if me.is_admin {
      <NavLink section="settings" icon={icons.settings} label="Settings"/>
    }
  </nav>
}

view NavLink(section: Str, icon: icons.Drawing, label: Str) {
  <a href="/{section}" aria-current={if (router.segments().first() else "") == section { "page" }}>
    <Icon name={icon}/>{label}
  </a>
}
