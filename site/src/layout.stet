// The frames around the screens.
import avatar { Avatar }
import drafts
import icons { Icon }
import router
import widgets/dialog
import widgets/menus
import widgets/toasts
import ../../src/account
import ../../src/approvals
import ./sign_in { SignInAgain }

// Goes around every screen, including the sign-in form.
pub view Layout(children: view()) {
  <title>"The Wrong Answer Guide"</title>
  if Server.session_ended { <SignInAgain/> }

  // An invisible screen keeps its typing and its scroll position.
  <div class.signed-out={Server.session_ended}>children()</div>

  // The last title wins, and the screen's may be private.
  if Server.session_ended { <title>"Sign in again"</title> }
}

// Goes around the screens that need no account.
pub view Porch(children: view()) in Layout { <main class="flow narrow">children()</main> }

// Goes around the screens that need an account.
pub view Shell(children: view()) in Layout {
  live name = await Server.account.my_name()
  live is_head = await Server.account.is_head()
  live to_do = await Server.approvals.to_do_count()

  // Shows what colleagues have done meanwhile.
  task live { await Server.follow_changes() }

  <div class="shell side">
    <header>
      <a class="brand" href="/"><Icon name={icons.equal_not}/>"Wrong Answer Guide"</a>
      <nav>
        <NavLink href="/" sections={["", "grade", "quizzes"]}>
          <Icon name={icons.pen_line}/>"Grade"
        </NavLink>
        <NavLink href="/questions" sections={["questions"]}>
          <Icon name={icons.square_radical}/>"Questions"
        </NavLink>
        <NavLink href="/misunderstandings" sections={["misunderstandings"]}>
          <Icon name={icons.lightbulb}/>"Catalog"
        </NavLink>
        <NavLink href="/warnings" sections={["warnings"]}>
          <Icon name={icons.triangle_alert}/>"Warnings"
        </NavLink>
        <NavLink href="/approvals" sections={["approvals"]}>
          <Icon name={icons.stamp}/>"Approvals"
          if @to_do > 0 { <span class="count">{@to_do}</span> }
        </NavLink>
        if @is_head {
          <NavLink href="/people" sections={["people"]} class="wide-only">
            <Icon name={icons.users}/>"People"
          </NavLink>
        }
      </nav>
      <AccountMenu name={@name} manages_people={@is_head}/>
    </header>
    <main class="flow"><drafts.UnsavedDrafts/> children()</main>
  </div>
  <dialog.ConfirmDialog/>
  <toasts.ToastList/>
}

// `sections` has the first segment of each address that the link stands for.
view NavLink(sections: [Str], children: view(), ...a) {
  <a aria-current={if sections.has(router.segments().first() else "") { "page" }} ...>
    children()
  </a>
}

view AccountMenu(name: Str, manages_people: Bool) {
  <div class="row">
    <menus.Menu class="ghost account-menu" aria-label="Account">
      view label() {
        <Avatar name={name}/> <span class="wide-only">{name}</span>
      }
      <menus.MenuLink href="/account">"Your account"</menus.MenuLink>
      if manages_people { <menus.MenuLink href="/people">"People"</menus.MenuLink> }
      <menus.MenuItem on.click={Server.sign_out("/")}>"Sign out"</menus.MenuItem>
    </menus.Menu>
  </div>
}

// An input and its label. If what's typed is refused, Stet puts the reason after the label, inside
// the div.
pub view Field(label: Str, ...input) {<div><label>{label} <input .../></label></div>}

pub view LongField(label: Str, ...textarea) {
  <div><label>{label} <textarea ...></textarea></label></div>
}
