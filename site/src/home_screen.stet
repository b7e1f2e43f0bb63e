// The first screen, which lists the rules.
import ../../src/account
import ../../src/rulebook
import ./shell { Shell }

view HomeScreen() at "/" in Shell {
  live me = await Server.account.me()
  live rules = await Server.rulebook.list()

  <header>
    <h1>"Rules"</h1>
    if @me.role.writes_rules() { <a class="button primary" href="/new">"Post a rule"</a> }
  </header>
  if @rules.is_empty() { <p class="empty">"No rules have been posted yet."</p> }
  <ul class="list">
    for rule in @rules { <li><a href="/rules/{rule.id}">{rule.title}</a></li> }
  </ul>
}
