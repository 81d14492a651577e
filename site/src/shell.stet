// The frame around every screen that needs an account.
import avatar { Avatar }
import icons { Icon }
import router
import widgets/menus
import ../../src/account
import ../../src/people
import ./layout { Layout }

pub view Shell(children: view()) in Layout {
  live me = await Server.account.me()
  live area = router.segments().first() else "plays"

  // At a rehearsal, verdicts and restagings reach every screen as they happen.
  task live { await Server.follow_changes() }

  <div class="shell">
    <header>
      <a class="brand" href="/"><Icon name={icons.hand}/>"Could You See the Signing"</a>
      if @me.is_director {
        <nav aria-label="Company">
          <a href="/" aria-current={if @area == "plays" { "page" }}>
            <Icon name={icons.drama}/>"Plays"
          </a>
          <a href="/people" aria-current={if @area == "people" { "page" }}>
            <Icon name={icons.users}/>"People"
            <WaitingCount/>
          </a>
        </nav>
      }
      <AccountMenu name={@me.name}/>
    </header>
    <main class="flow">children()</main>
  </div>
}

view WaitingCount() {
  live everyone = Server.people.list()
  live count = @everyone?.count(person => person.role is :waiting and not person.is_disabled) else 0

  if @count > 0 { <span class="badge warning">"{@count} waiting"</span> }
}

view AccountMenu(name: Str) {
  <menus.Menu aria-label="Your account" class="ghost end">
    view label() {
      <Avatar name={name}/>
      <span class="wide-only">{name}</span>
    }
    <menus.MenuLink href="/account">"Change password"</menus.MenuLink>
    <menus.MenuItem on.click={Server.sign_out("/")}>"Sign out"</menus.MenuItem>
  </menus.Menu>
}
