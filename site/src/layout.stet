// What the screens share.
import avatar { Avatar }
import icons { Icon }
import locale
import messages { translate }
import router
import widgets/dialog
import widgets/menus
import widgets/toasts
import widgets/tooltips
import ../../src/account { Me }
import ./offer_alert { OfferAlert }
import ./session_watch { SessionWatch }
import ./sign_in { SignInAgain }
import ./taps

// Goes around every screen.
pub view Layout(children: view()) {
  task live { await Server.follow_changes() }

  <SessionWatch/>
  <title>{translate("Next Felucca in Line")}</title>

  // An invisible screen keeps its typing and its scroll position.
  <div class.signed-out={session_watch.must_sign_in} on.pointerup={taps.note()}>children()</div>
  <div on.pointerup={taps.note_over_page()}>
    if session_watch.must_sign_in { <SignInAgain/> }
    <dialog.ConfirmDialog/>
    <toasts.ToastList/>
  </div>
  <tooltips.Tooltips/>

  // The last title wins, and the screen's may be private.
  if session_watch.must_sign_in { <title>{translate("Sign in again")}</title> }
}

// The app's frame, which shows each person the screens that are for them.
pub view Shell(children: view()) in Layout {
  live me = await Server.account.me()

  <div class="shell">
    <header>
      <Brand/>
      if @me is some(me) and me.is_let_in { <Navigation me={me}/> }
      <div class="row end">
        <LanguageSwitch/>
        if @me is some(me) {
          <AccountMenu name={me.name}/>
        } else {
          <a class="button" href="/sign-in">{translate("Sign in")}</a>
        }
      </div>
    </header>
    <main class="flow">
      children()
      if @me?.is_captain == true { <OfferAlert/> }
    </main>
  </div>
}

// A narrow frame for signing in and for errors, which waits for nothing from the server.
pub view Doorway(children: view()) in Layout {
  <main class="flow narrow doorway">
    <Brand/>
    children()
    <OfferAlert/>
    <LanguageSwitch/>
  </main>
}

view Brand() {
  <a class="brand" href="/">
    <Icon name={icons.sailboat}/>
    <span>{translate("Next Felucca in Line")}</span>
  </a>
}

// Each language is named in its own script, for someone who can't read the other.
view LanguageSwitch() {
  if locale.language().starts_with("ar") {
    <a class="button ghost language" href={this_screen_in("en")} lang="en">"English"</a>
  } else {
    <a class="button ghost language" href={this_screen_in("ar")} lang="ar">"العربية"</a>
  }
}

// The query may hold the logbook's day, and the fragment an invitation's code.
fn this_screen_in(language: Str) -> Href {
  address = router.with_current_query("?lang={language}")
  if router.fragment().is_empty() { address } else { "{address}#{router.fragment()}" }
}

view Navigation(me: Me) {
  <nav>
    <ScreenLink href="/" segment="" icon={icons.list_ordered}>{translate("Board")}</ScreenLink>
    if me.is_captain {
      <ScreenLink href="/boat" segment="boat" icon={icons.anchor}>
        {translate("My boat")}
      </ScreenLink>
    }
    <ScreenLink href="/fleet" segment="fleet" icon={icons.sailboat}>
      {translate("Fleet")}
    </ScreenLink>
    <ScreenLink href="/logbook" segment="logbook" icon={icons.book_open}>
      {translate("Logbook")}
    </ScreenLink>
    if me.is_steward {
      <ScreenLink href="/people" segment="people" icon={icons.users}>
        {translate("People")}
      </ScreenLink>
    }
  </nav>
}

view ScreenLink(segment: Str, icon: icons.Drawing, children: view(), ...a) {
  live is_current = (router.segments().first() else "") == segment

  <a aria-current={if @is_current { "page" }} ...>
    <Icon name={icon}/>children()
  </a>
}

view AccountMenu(name: Str) {
  <menus.Menu class="ghost" aria-label={translate("Your account")}>
    view label() {
      <Avatar name={name}/>
      <span class="wide-only">{name}</span>
    }
    <menus.MenuLink href="/account">{translate("Change password")}</menus.MenuLink>
    <menus.MenuItem on.click={Server.sign_out("/")}>{translate("Sign out")}</menus.MenuItem>
  </menus.Menu>
}

// An input and its label. If what's typed is refused, Stet puts the reason after the label, inside
// the div.
pub view Field(label: Str, ...input) {<div><label>{label} <input .../></label></div>}
