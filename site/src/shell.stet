// The frame around every screen that needs an account.
import avatar { Avatar }
import icons { Icon }
import router
import widgets/menus
import ../../src/account { Me }
import ../../src/queue
import ./layout { Layout }
import ./words

pub view Shell(children: view()) in Layout {
  live me = await Server.account.me()

  task live { await Server.follow_changes() }

  <div class="shell side">
    <header>
      <a class="brand" href="/"><Icon name={icons.sigma}/>"Purchasing desk"</a>
      <nav>
        if @me.role is not :employee {
          <NavLink section="queue"><Icon name={icons.inbox}/>"To decide"<WaitingCount/></NavLink>
          <NavLink section="totals"><Icon name={icons.chart_bar}/>"Totals"</NavLink>
          <NavLink section="requests"><Icon name={icons.book_open}/>"Ledger"</NavLink>
          <NavLink section="suppliers"><Icon name={icons.store}/>"Suppliers"</NavLink>
        }
        <NavLink section="mine"><Icon name={icons.shopping_bag}/>"My requests"</NavLink>
        if @me.role is :director {
          <NavLink section="people" class="wide-only"><Icon name={icons.users}/>"People"</NavLink>
          <NavLink section="settings" class="wide-only">
            <Icon name={icons.settings}/>"Settings"
          </NavLink>
        }
      </nav>
      <div class="row"><AccountMenu me={@me}/></div>
    </header>
    <main class="flow">children()</main>
  </div>
}

view NavLink(section: Str, children: view(), ...a) {
  live is_current = router.segments().join("/") == section

  <a href="/{section}" aria-current={if @is_current { "page" }} ...>
    children()
  </a>
}

view WaitingCount() {
  live all_waiting = Server.queue.waiting()
  live count = (@all_waiting else []).count(it => it.turn is :yours)

  if @count > 0 { <span class="badge primary">"{@count}"</span> }
}

view AccountMenu(me: Me) {
  <menus.Menu aria-label="Account menu" class="ghost account">
    view label() {
      <Avatar name={me.name}/>
      <span class="wide-only">{me.name}<small>{words.role(me.role)}</small></span>
    }
    // A phone's bar has no room for these two.
    if me.role is :director {
      <menus.MenuLink href="/people">"People"</menus.MenuLink>
      <menus.MenuLink href="/settings">"Settings"</menus.MenuLink>
    }
    <menus.MenuLink href="/account">"Your account"</menus.MenuLink>
    <menus.MenuItem on.click={Server.sign_out("/")}>"Sign out"</menus.MenuItem>
  </menus.Menu>
}
