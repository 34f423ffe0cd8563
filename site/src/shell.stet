// The top bar, which offers each person the screens that they may use.
import avatar { Avatar }
import icons { Icon }
import router
import widgets/menus
import ../../src/account { Me }
import ../../src/firm
import ./layout { Layout }

pub view Shell(children: view()) in Layout {
  live me = await Server.account.me()
  live profile = await Server.firm.profile()

  // So that a withdrawn excerpt leaves the screens that are already open too.
  task live { await Server.follow_changes() }

  <div class="shell">
    <header>
      <a class="brand" href="/"><Icon name={icons.quote}/><span>{@profile.name}</span></a>
      if @me is some(me) {
        <Sections me={me}/>
        <div class="row"><AccountMenu me={me}/></div>
      } else {
        <div class="row end"><a class="button ghost" href="/sign-in">"Sign in or join"</a></div>
      }
    </header>
    children()
  </div>
}

view Sections(me: Me) {
  live section = router.segments().first() else ""

  <nav>
    <a href="/" aria-current={if @section == "" { "page" }}>
      <Icon name={icons.globe}/>"Testimonials"
    </a>
    if me.is_reviewer {
      <a href="/reviews" aria-current={if @section == "reviews" { "page" }}>
        <Icon name={icons.pen_line}/>"My reviews"
      </a>
    }
    if me.is_staff {
      <a href="/desk" aria-current={if @section == "desk" { "page" }}>
        <Icon name={icons.scissors}/>"Reviews"
      </a>
      <a href="/showcases" aria-current={if @section == "showcases" { "page" }}>
        <Icon name={icons.panels_top_left}/>"Showcases"
      </a>
      <a href="/cautions" aria-current={if @section == "cautions" { "page" }}>
        <Icon name={icons.triangle_alert}/>"Caution list"
      </a>
      <a href="/people" aria-current={if @section == "people" { "page" }}>
        <Icon name={icons.users}/>"People"
      </a>
    }
  </nav>
}

view AccountMenu(me: Me) {
  <menus.Menu aria-label="Account menu" class="ghost">
    view label() {
      <Avatar name={me.name}/>
      <span class="wide-only">{me.name}</span>
    }
    <menus.MenuLink href="/account">"Your account"</menus.MenuLink>
    if me.is_admin {
      <menus.MenuLink href="/firm">"The firm's profile"</menus.MenuLink>
    }
    <menus.MenuItem on.click={Server.sign_out("/")}>"Sign out"</menus.MenuItem>
  </menus.Menu>
}
