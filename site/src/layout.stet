// What the screens share.
import avatar { Avatar }
import icons { Icon }
import tab
import widgets/dialog
import widgets/toasts
import ../../src/account
import ./how_to_play { HowToPlay }
import ./sign_in { SignInAgain }

// Goes around every screen, including those that a visitor sees.
pub view Layout(children: view()) {
  <title>"Meet in the Middle"</title>
  if Server.session_ended { <SignInAgain/> }

  // An invisible screen keeps its typing and its scroll position.
  <div class.signed-out={Server.session_ended}>children()</div>
  <dialog.ConfirmDialog/>
  <toasts.ToastList/>

  // The last title wins, and the screen's may be private.
  if Server.session_ended { <title>"Sign in again"</title> }
}

// Goes around the screens that need an account.
pub view Shell(children: view()) in Layout {
  live name = await Server.account.my_name()
  var shows_rules = false

  // Shows what a partner does as soon as they do it.
  task live { await Server.follow_changes() }

  // That rests while the tab is hidden, but its title should still say when it's your move.
  task check_while_hidden {
    run while not tab.visible

    loop {
      await sleep(20s)
      Server.refresh()
    }
  }

  <div class="shell">
    <header>
      <Brand/>
      <div class="row end">
        <button class="ghost small" aria-label="How to play" on.click={@shows_rules = true}>
          <Icon name={icons.book_open}/>
          <span class="wide-only">"How to play"</span>
        </button>
        <a class="account" href="/account" aria-label="Your account">
          <Avatar name={@name}/>
          <span class="wide-only">{@name}</span>
        </a>
        <button class="ghost small" aria-label="Sign out" on.click={Server.sign_out("/")}>
          <Icon name={icons.log_out}/>
          <span class="wide-only">"Sign out"</span>
        </button>
      </div>
    </header>
    children()
  </div>
  if @shows_rules { <RulesDialog on.close={@shows_rules = false}/> }
}

view RulesDialog(on.close) {
  <dialog.Dialog class="rules" aria-label="How to play" on.close={on.close()}>
    <header>
      <h2>"How to play"</h2>
      <button class="ghost icon" aria-label="Close" on.click={on.close()}>
        <Icon name={icons.x}/>
      </button>
    </header>
    <div><HowToPlay/></div>
  </dialog.Dialog>
}

// Goes around a form that is about an account.
pub view Narrow(children: view()) in Layout {
  <div class="shell">
    <header><Brand/></header>
    <main class="flow narrow">children()</main>
  </div>
}

pub view Brand() {
  <a class="brand" href="/">
    <svg class="mark" viewBox="0 0 34 22" aria-hidden="true">
      <path class="west" d="M2 20V7h13M2 20Q5 9 15 7"/>
      <path class="east" d="M32 20V7H19M32 20Q29 9 19 7"/>
    </svg>
    "Meet in the Middle"
  </a>
}

// An input and its label. If what's typed is refused, Stet puts the reason after the label, inside
// the div.
pub view Field(label: Str, ...input) {<div><label>{label} <input .../></label></div>}
