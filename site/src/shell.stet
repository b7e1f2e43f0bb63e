// The frame around every screen that needs an account.
import avatar { Avatar }
import drafts
import icons { Icon }
import router
import ../../src/account
import ./layout { Layout }

pub view Shell(children: view()) in Layout {
  live me = await Server.account.me()
  live section = router.segments().first() else ""

  task live { await Server.follow_changes() }

  <div class="shell">
    <header>
      <a class="brand" href="/"><Icon name={icons.glasses}/>"Do We Read It Alike"</a>
      <nav>
        <a href="/" aria-current={if @section is "" | "new" | "rules" { "page" }}>
          <Icon name={icons.book_open}/>
          "Rules"
        </a>
        if @me.role is :admin {
          <a href="/people" aria-current={if @section == "people" { "page" }}>
            <Icon name={icons.users}/>
            "People"
          </a>
        }
        <a href="/account" aria-current={if @section == "account" { "page" }}>
          <Icon name={icons.circle_user}/>
          "Account"
        </a>
      </nav>
      <div class="row">
        <Avatar name={@me.name} class="wide-only"/>
        <p class="me wide-only">{@me.name}<small>{@me.role.title}</small></p>
        <button class="ghost small" on.click={Server.sign_out("/")}>"Sign out"</button>
      </div>
    </header>
    <main class="flow">
      children()
      <drafts.UnsavedDrafts/>
    </main>
  </div>
}
