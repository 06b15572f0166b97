// What the screens share.
import avatar { Avatar }
import icons { Icon }
import router
import widgets/dialog
import widgets/menus
import widgets/toasts
import widgets/tooltips
import ../../src/account { Me }
import ../../src/desk
import ../../src/doubts
import ./sign_in { SignInAgain }

// Goes around every screen.
pub view Layout(children: view()) {
  live me = await Server.account.me()

  // Shows other people's corrections as they're saved.
  task live { await Server.follow_changes() }

  <title>"Phrase Relay"</title>
  if Server.session_ended { <SignInAgain/> }

  // An invisible screen keeps its typing and its scroll position.
  <div class="shell" class.signed-out={Server.session_ended}>
    <header>
      <a class="brand" href="/"><Icon name={icons.waypoints}/>"Phrase Relay"</a>
      if @me is some(me) {
        <Navigation me={me}/>
        <AccountMenu name={me.name}/>
      } else {
        <a class="button ghost end" href="/desk">"Volunteer sign-in"</a>
      }
    </header>
    <main class="flow">children()</main>
  </div>
  <dialog.ConfirmDialog/>
  <toasts.ToastList/>
  <tooltips.Tooltips/>

  // The last title wins, and the screen's may be private.
  if Server.session_ended { <title>"Sign in again"</title> }
}

view Navigation(me: Me) {
  live to_review = Server.desk.review_count()

  <nav>
    <SectionLink to="/"><Icon name={icons.megaphone}/>"Notices"</SectionLink>
    <SectionLink to="/desk">
      <Icon name={icons.pen_line}/>
      "My desk"
      if @to_review is some(count) and count > 0 {
        <span class="badge warning" data-tip="In doubt, or awaiting another look">"{count}"</span>
      }
    </SectionLink>
    if me.is_coordinator {
      <DoubtsLink/>
      <SectionLink to="/overview"><Icon name={icons.layout_grid}/>"Phrases"</SectionLink>
      <SectionLink to="/languages"><Icon name={icons.languages}/>"Languages"</SectionLink>
      <SectionLink to="/people"><Icon name={icons.users}/>"People"</SectionLink>
    }
  </nav>
}

view DoubtsLink() {
  live open = Server.doubts.list_size()

  <SectionLink to="/doubts">
    <Icon name={icons.message_circle_question_mark}/>
    "Doubts"
    if @open is some(count) and count > 0 {
      <span class="badge warning" data-tip="Open doubts">"{count}"</span>
    }
  </SectionLink>
}

view SectionLink(to: Href, children: view()) {
  live is_open = to.text() == "/{router.segments().first() else ""}"

  <a href={to} aria-current={if @is_open { "page" }}>
    children()
  </a>
}

view AccountMenu(name: Str) {
  <div class="row">
    <menus.Menu class="ghost" aria-label="Account menu">
      view label() {
        <Avatar name={name}/> <span class="wide-only">{name}</span>
      }
      <menus.MenuLink href="/account">"Your account"</menus.MenuLink>
      <menus.MenuItem on.click={Server.sign_out("/")}>"Sign out"</menus.MenuItem>
    </menus.Menu>
  </div>
}

// An input and its label. If what's typed is refused, Stet puts the reason after the label, inside
// the div.
pub view Field(label: Str, ...input) {<div><label>{label} <input .../></label></div>}
