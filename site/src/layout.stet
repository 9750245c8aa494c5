// The frame around the screens.
import avatar { Avatar }
import icons { Icon }
import locale
import messages { translate }
import widgets/dialog
import widgets/toasts
import ../../src/account
import ./sign_in { SignInAgain }

// Goes around every screen.
pub view Layout(children: view()) {
  <title>{translate("The Grower's Share")}</title>
  if Server.session_ended { <SignInAgain/> }

  // An invisible screen keeps its typing and its scroll position.
  <div class.signed-out={Server.session_ended}>children()</div>
  <dialog.ConfirmDialog/>
  <toasts.ToastList/>

  // The last title wins, and the screen's may be private.
  if Server.session_ended { <title>{translate("Sign in again")}</title> }
}

// Goes around the screens that need an account.
pub view Shell(children: view()) in Layout {
  live name = await Server.account.my_name()

  <Frame user_name={@name}>children()</Frame>
}

pub view Frame(user_name: Str, menu: view(), children: view()) {
  // Shows what the other side does as they do it.
  task live { await Server.follow_changes() }

  <div class="shell">
    <header>
      <Brand/>
      menu()
      <div class="row end no-print">
        <a class="account" href="/account" aria-label={translate("Your account")}>
          <Avatar name={user_name}/>
          <span class="account-name wide-only">{user_name}</span>
        </a>
        <button class="ghost small" on.click={Server.sign_out("/")}>{translate("Sign out")}</button>
      </div>
    </header>
    <main class="flow">
      children()
      <footer class="no-print"><LanguageLink/></footer>
    </main>
  </div>
}

// Goes around the screens that need no account.
pub view VisitorLayout(children: view()) in Layout {
  <div class="shell">
    <header><Brand/></header>
    <main class="flow narrow">children()</main>
  </div>
}

// Each language is named in itself, for someone who can't read the other.
pub view LanguageLink() {
  if locale.language() == "pt-BR" {
    <a class="language" href="?lang=en" lang="en"><Icon name={icons.languages}/>"English"</a>
  } else {
    <a class="language" href="?lang=pt-BR" lang="pt-BR">
      <Icon name={icons.languages}/>"Português"
    </a>
  }
}

view Brand() {
  <a class="brand" href="/" aria-label={translate("The Grower's Share")}>
    <Icon name={icons.trees}/><span>{translate("The Grower's Share")}</span>
  </a>
}

// An input and its label. If what's typed is refused, Stet puts the reason after the label, inside
// the div.
pub view Field(label: Str, ...input) {<div><label>{label} <input .../></label></div>}
