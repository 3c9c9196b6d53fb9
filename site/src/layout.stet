// What the screens share.
import icons { Icon }
import router
import widgets/dialog
import widgets/toasts
import widgets/tooltips
import ../../share/writing { isolated }
import ../../src/account
import ./board { Textures }
import ./sign_in { SignInAgain }

// Goes around every screen.
pub view Layout(children: view()) {
  <title>"The Biggest Plate Sinks"</title>
  <Textures/>
  if Server.session_ended { <SignInAgain/> }

  // An invisible screen keeps its typing and its scroll position.
  <div class.signed-out={Server.session_ended}>children()</div>

  // The last title wins, and the screen's may be private.
  if Server.session_ended { <title>"Sign in again"</title> }
}

// Goes around the screens that need an account.
pub view Shell(children: view()) in Layout {
  live name = await Server.account.my_name()

  task live { await Server.follow_changes() }

  <div class="shell">
    <header>
      <a class="brand" href="/"><Icon name={icons.gem}/>"The Biggest Plate Sinks"</a>
      <nav>
        <NavLink section={none} href="/"><Icon name={icons.flame}/>"Lakes"</NavLink>
        <NavLink section="rules" href="/rules"><Icon name={icons.book_open}/>"How to play"</NavLink>
        <NavLink section="account" href="/account"><Icon name={icons.user}/>"Account"</NavLink>
      </nav>
      <div class="row">
        <span class="muted wide-only">{isolated(@name)}</span>
        <button class="ghost small" on.click={Server.sign_out("/")}>"Sign out"</button>
      </div>
    </header>
    children()
  </div>
  <dialog.ConfirmDialog/>
  <toasts.ToastList/>
  <tooltips.Tooltips/>
}

view NavLink(section: Str?, children: view(), ...a) {
  <a aria-current={if router.segments().first() == section { "page" }} ...>
    children()
  </a>
}

// Goes around a form that needs an account.
pub view FormPage(children: view()) in Shell { <main class="flow narrow">children()</main> }

// Goes around a form that visitors use.
pub view VisitorPage(children: view()) in Layout { <main class="flow narrow">children()</main> }

// An input and its label. If what's typed is refused, Stet puts the reason after the label, inside
// the div.
pub view Field(label: Str, ...input) {<div><label>{label} <input .../></label></div>}
