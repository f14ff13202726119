// What the screens share.
import avatar { Avatar }
import form_state
import icons { Icon }
import router
import widgets/dialog
import widgets/toasts
import widgets/tooltips
import ../../src/account
import ./sign_in { SignInAgain }

// Goes around every screen.
pub view Layout(children: view()) {
  <title>"Who Can Afford to Enter"</title>
  if Server.session_ended { <SignInAgain/> }

  // An invisible screen keeps its typing and its scroll position.
  <div class.signed-out={Server.session_ended}>children()</div>

  // The last title wins, and the screen's may be private.
  if Server.session_ended { <title>"Sign in again"</title> }
}

// Goes around the screens that need no account.
pub view VisitorLayout(children: view()) in Layout { <main class="flow narrow">children()</main> }

// Goes around the team's screens.
pub view Shell(children: view()) in Layout {
  live name = await Server.account.my_name()
  live is_producer = await Server.account.is_producer()

  // One liaison's answer changes everyone's figures, so every screen follows along.
  task live { await Server.follow_changes() }

  <div class="shell">
    <header class="stage dark">
      <a class="brand" href="/" aria-label="Home">
        <Icon name={icons.mic_vocal}/><span>"Who Can Afford to Enter"</span>
      </a>
      <Sections is_producer={@is_producer}/>
      <div class="row">
        <a href="/account" aria-label="Your account"><Avatar name={@name}/></a>
        <button class="ghost" on.click={Server.sign_out("/")}>"Sign out"</button>
      </div>
    </header>
    <main class="flow">children()</main>
  </div>
  <dialog.ConfirmDialog/>
  <toasts.ToastList/>
  <tooltips.Tooltips/>
}

view Sections(is_producer: Bool) {
  <nav>
    <SectionLink href="/"><Icon name={icons.list_music}/>"Line-up"</SectionLink>
    <SectionLink href="/mine"><Icon name={icons.radio_tower}/>"Mine"</SectionLink>
    if is_producer {
      <SectionLink href="/what-if"><Icon name={icons.git_fork}/>"What if"</SectionLink>
      <SectionLink href="/terms"><Icon name={icons.scale}/>"Cost"</SectionLink>
      <SectionLink href="/fund"><Icon name={icons.hand_coins}/>"Fund"</SectionLink>
      <SectionLink href="/people"><Icon name={icons.users}/>"Team"</SectionLink>
    }
  </nav>
}

view SectionLink(href: Href, children: view()) {
  live is_current = "{href}" == "/{router.segments().first() else ""}"

  <a href={href} aria-current={if @is_current { "page" }}>
    children()
  </a>
}

// An input and its label. If what's typed is refused, Stet puts the reason after the label, inside
// the div.
pub view Field(label: Str, ...input) {<div><label>{label} <input .../></label></div>}

pub view EurosField(label: Str, ...input) {
  <div>
    <label>
      {label}
      <span class="input">
        <span aria-hidden="true">"€"</span>
        <input inputmode="numeric" autocomplete="off" aria-label={label} .../>
      </span>
    </label>
  </div>
}

// For a form whose typing is kept off the device, so that the page can't put it back.
pub view AskBeforeLosing(form_id: Str) {
  task ask {
    run while form_state.is_dirty(form_id)

    await router.ask_before_leaving("Leave without saving what you've typed?")
  }
}
