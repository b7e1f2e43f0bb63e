// The buttons at the top of a rule's screen.
import icons { Icon }
import widgets/dialog
import ../../src/rounds
import ../../src/rule_page { RulePage }
import ./gherkin { CopyScenarios }
import ./page_turnout { turnout_of, unfinished_names }
import ./phrasing { in_words }
import ./rule_menu { RuleMenu }

pub view RuleActions(page: RulePage) {
  live is_latest = page.round.number == page.statuses.size

  <div class="row">
    if @is_latest and page.stage is :closed(results) {
      if results.verdict is :understood {
        <CopyScenarios title={page.heading.title} round={page.round} results={results.cases}/>
      }
      if page.actions.has(:reword) and not page.is_archived {
        <a
          class="button"
          class.primary={results.verdict is not :understood}
          href="/rules/{page.id}/reword"
        >
          <Icon name={icons.pen_line}/>
          if results.verdict is :too_few_answers { "Ask again" } else { "Reword the rule" }
        </a>
      }
    } else if @is_latest and page.actions.has(:close) {
      // Another round may open while the question is showing, and it mustn't close that one.
      <CloseButton key={page.round.number} page={page}/>
    }
    <RuleMenu page={page}/>
  </div>
}

// It draws its own question, since `dialog.confirm` can't follow the answers while it's showing.
view CloseButton(page: RulePage) {
  var is_asking = false

  action close() {
    skip if running

    @is_asking = false
    await Server.rounds.close(page.id, page.round.number)
  }

  <button
    class="primary"
    aria-busy={if close.running { true }}
    on.click={@is_asking = not close.running}
  >
    <Icon name={icons.lock_open}/>
    "Close the round"
  </button>
  if @is_asking {
    <dialog.AlertDialog
      class="confirm"
      aria-labelledby="closing-title"
      aria-describedby="closing-detail"
      on.close={@is_asking = false}
    >
      <h2 id="closing-title">"Close round {page.round.number}?"</h2>
      <p id="closing-detail" aria-live="polite">{consequences(page)}</p>
      <footer>
        <button on.click={@is_asking = false}>"Cancel"</button>
        <button class="primary" on.click={close()}>"Close it"</button>
      </footer>
    </dialog.AlertDialog>
  }
}

fn consequences(page: RulePage) -> Text {
  reveal_all =
    "Everyone will see the answers and the intended outcomes, and nobody can answer after that."
  (late, missing) = (unfinished_names(page), turnout_of(page).missing_roles())
  var gaps = List<Text>()
  if not late.is_empty() {
    gaps.push("{in_words(late)} {if late.size == 1 { "hasn't" } else { "haven't" }} finished")
  }

  if not missing.is_empty() {
    gaps.push("No {missing.map(role => Text(role.name)).join(" or ")} has answered every case")
  }

  if gaps.is_empty() { return reveal_all }
  "{gaps.join(". ")}, so the rule can't count as understood. {reveal_all}"
}
