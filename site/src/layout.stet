// What the screens share.
import avatar { Avatar }
import icons { Icon }
import router
import widgets/dialog
import widgets/toasts
import widgets/tooltips
import ../../src/account
import ../../src/business
import ../../src/diary
import ./sign_in { SignInAgain }

// Goes around every screen, including those that a visitor sees.
pub view Layout(children: view()) {
  <title>"Before the Coat Mats"</title>
  if Server.session_ended { <SignInAgain/> }

  // An invisible screen keeps its typing and its scroll position.
  <div class.signed-out={Server.session_ended}>children()</div>

  // The last title wins, and the screen's may be private.
  if Server.session_ended { <title>"Sign in again"</title> }
}

// Goes around the forms that need no account.
pub view VisitorLayout(children: view()) in Layout { <main class="flow narrow">children()</main> }

// Goes around the screens that need an account.
pub view Shell(children: view()) in Layout {
  live name = await Server.account.my_name()
  live is_groomer = await Server.account.is_groomer()
  live settings = await Server.business.settings()

  task live { await Server.follow_changes() }

  <div class="shell">
    <header>
      <a class="brand" href="/">
        <Icon name={icons.paw_print}/><span class="typed">{@settings.name}</span>
      </a>
      <Sections is_groomer={@is_groomer}/>
      <div class="row">
        <Avatar name={@name} class="wide-only"/>
        <button class="ghost small" on.click={Server.sign_out("/")}>"Sign out"</button>
      </div>
    </header>
    <main class="flow">children()</main>
  </div>
  <dialog.ConfirmDialog/>
  <toasts.ToastList/>
  <tooltips.Tooltips/>
}

view Sections(is_groomer: Bool) {
  <nav>
    <a href="/" aria-current={current("dogs")}><Icon name={icons.dog}/>"Dogs"</a>
    if is_groomer {
      <DiaryLink/>
      <a href="/people" aria-current={current("people")}><Icon name={icons.users}/>"People"</a>
      <a href="/settings" aria-current={current("settings")}>
        <Icon name={icons.settings}/>"Settings"
      </a>
    }
    <a href="/account" aria-current={current("account")}><Icon name={icons.user}/>"Account"</a>
  </nav>
}

view DiaryLink() {
  live waiting = Server.diary.request_count()

  <a class="diary-link" href="/diary" aria-current={current("diary")}>
    <Icon name={icons.calendar_days}/>"Diary"
    if @waiting is some(count) and count > 0 {
      <span class="to-answer">
        "{count}"
        <span class="sr-only">" {if count == 1 { "request" } else { "requests" }} waiting"</span>
      </span>
    }
  </a>
}

fn current(section: Str) -> Literal? {
  if (router.segments().first() else "dogs") == section { "page" } else { none }
}

// An input and its label. If what's typed is refused, Stet puts the reason after the label, inside
// the div.
pub view Field(label: Str, ...input) {<div><label>{label} <input .../></label></div>}

pub view FormButtons(submit: Str, on.cancel) {
  <footer>
    <button type="button" on.click={on.cancel()}>"Cancel"</button>
    <button class="primary">{submit}</button>
  </footer>
}
