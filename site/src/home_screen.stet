// The first screen, which lists the rules.
import ../../src/rulebook
import ./layout { Layout }

view HomeScreen() at "/" in Layout {
  live rules = await Server.rulebook.list()

  <header>
    <h1>"Rules"</h1>
    <button on.click={Server.sign_out("/")}>"Sign out"</button>
  </header>
  if @rules.is_empty() { <p class="empty">"No rules have been posted yet."</p> }
  <ul class="list">
    for rule in @rules { <li>{rule.title}</li> }
  </ul>
}
