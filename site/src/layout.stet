// What the screens share.
import avatar { Avatar }
import icons { Icon }
import locale
import router
import widgets/dialog
import widgets/toasts
import ../../src/account
import ./sign_in { SignInAgain }

// Goes around every screen.
pub view Layout(children: view()) {
  <title>"What We Still Need"</title>
  if Server.session_ended { <SignInAgain/> }

  // An invisible screen keeps its typing and its scroll position.
  <div class.signed-out={Server.session_ended}>children()</div>

  // The last title wins, and the screen's may be private.
  if Server.session_ended { <title>"Sign in again"</title> }
}

// Goes around the screens that need an account.
pub view Shell(children: view()) in Layout {
  live name = await Server.account.my_name()
  live is_preparer = await Server.account.is_preparer()

  task live { await Server.follow_changes() }

  <div class="shell">
    <header>
      <a class="brand" href="/"><Icon name={icons.list_checks}/>"What We Still Need"</a>
      if @is_preparer { <OfficeLinks/> }
      <div class="row end">
        <a class="account-link" href="/account" aria-label="Your account">
          <Avatar name={@name}/>
          <span class="wide-only">{@name}</span>
        </a>
        <button class="ghost small" on.click={Server.sign_out("/")}>"Sign out"</button>
      </div>
    </header>
    children()
  </div>
  <dialog.ConfirmDialog/>
  <toasts.ToastList/>
}

view OfficeLinks() {
  live section = router.segments().first() else "clients"

  <nav>
    <a href="/clients" aria-current={if @section == "clients" { "page" }}>
      <Icon name={icons.users_round}/>"Clients"
    </a>
    <a href="/questions" aria-current={if @section == "questions" { "page" }}>
      <Icon name={icons.list_tree}/>"Questions"
    </a>
    <a href="/people" aria-current={if @section == "people" { "page" }}>
      <Icon name={icons.key_round}/>"People"
    </a>
  </nav>
}

// Goes around the screens that a visitor can open.
pub view VisitorLayout(children: view()) in Layout {
  <main class="flow narrow">children()</main>
}

// An input and its label. If what's typed is refused, Stet puts the reason after the label, inside
// the div.
pub view Field(label: Str, ...input) {<div><label>{label} <input .../></label></div>}

// A tax year, which is last calendar year until another is entered.
pub view YearField(label: Str) {
  var last_year = locale.local_date(Clock.now()).map(today => today.year - 1)

  <Field label={label} name="year" inputmode="numeric" value={@last_year} required/>
}
