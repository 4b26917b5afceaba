// The frame around every screen that needs an account.
import avatar { Avatar }
import icons { Icon }
import router
import widgets/dialog
import widgets/menus
import widgets/tooltips
import ../../src/account { Me }
import ./layout { Layout }

pub view Shell(children: view()) in Layout {
  live me = await Server.account.me()

  task live { await Server.follow_changes() }

  <div class="shell">
    <header>
      <a class="brand" href="/"><Icon name={icons.orbit}/>"The Check-In Ring"</a>
      <nav>
        <a href="/" aria-current={current("")}><Icon name={icons.calendar_check}/>"This week"</a>
        if @me.standing is :present | :away(_) or @me.is_organizer {
          <a href="/ring" aria-current={current("ring")}>
            <Icon name={icons.refresh_cw}/>"The ring"
          </a>
        }
        <a href="/journal" aria-current={current("journal")}>
          <Icon name={icons.book_open}/>"Journal"
        </a>
        if @me.is_organizer {
          <a href="/organize" aria-current={current("organize")}>
            <Icon name={icons.user_plus}/>
            <span>
              "Organize "
              if @me.waiting_count > 0 { <span class="badge primary">"{@me.waiting_count}"</span> }
            </span>
          </a>
        }
      </nav>
      <AccountMenu me={@me}/>
    </header>
    <main class="flow">children()</main>
  </div>
  <dialog.ConfirmDialog/>
  <tooltips.Tooltips/>
}

fn current(section: Str) -> Literal? {
  if (router.segments().first() else "") == section { "page" } else { none }
}

view AccountMenu(me: Me) {
  <div class="row">
    <menus.Menu class="ghost" aria-label="Account menu">
      view label() {
        <Avatar name={me.name}/>
        <span class="wide-only own-name">{me.name}</span>
      }
      <menus.MenuLink href="/account">"Your account"</menus.MenuLink>
      if me.is_organizer { <menus.MenuLink href="/people">"People"</menus.MenuLink> }
      <menus.MenuItem on.click={Server.sign_out("/")}>"Sign out"</menus.MenuItem>
    </menus.Menu>
  </div>
}
