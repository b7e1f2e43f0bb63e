// The first screen, which lists the rules.
import ../../src/rulebook
import ./shell { Shell }

view HomeScreen() at "/" in Shell {
  live rules = await Server.rulebook.list()

  <h1>"Rules"</h1>
  if @rules.is_empty() { <p class="empty">"No rules have been posted yet."</p> }
  <ul class="list">
    for rule in @rules { <li>{rule.title}</li> }
  </ul>
}
