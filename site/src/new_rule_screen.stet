// Where an analyst posts a rule, and so opens its first round.
import drafts
import editing { Draft }
import form_state
import router
import widgets/toasts
import ../../src/account
import ../../src/proposals { NewRule }
import ../../src/roster
import ../../src/rounds
import ./example { example_rule }
import ./heading_fields { HeadingFields }
import ./proposal_fields { WordingField, add_case }
import ./round_editor { RoundEditor }
import ./shell { Shell }

view NewRuleScreen() at "/new" in Shell {
  live me = await Server.account.me()

  <title>"Post a rule"</title>
  if @me.role.writes_rules() {
    <NewRuleForm/>
  } else {
    <p class="empty">"Only an analyst can post a rule."</p>
  }
}

view NewRuleForm() {
  var draft = Draft<NewRule>.blank().preset((edit new) => add_case(edit new.proposal, 0))
  live candidates = Server.roster.candidates()

  <header>
    <hgroup>
      <h1>"Post a rule"</h1>
      <p>"The best cases sit at the rule's edges: the last day, the exact limit, the exception."</p>
    </hgroup>
    // The example replaces the whole form, so it's only offered while there's nothing to lose.
    if not form_state.is_dirty("new-rule") {
      <button on.click={@draft.set(example_rule())}>"Start from an example"</button>
    }
  </header>
  <form
    id="new-rule"
    class="spread"
    edits={edit @draft}
    key={1}
    on.submit={
      id = await Server.rounds.post(form)
      toasts.show("Round 1 is open.", kind: :success)
      router.push("/rules/{id}")
    }
  >
    <div class="stack side-pane">
      <HeadingFields heading={edit @draft.heading}/>
      <WordingField proposal={edit @draft.proposal}/>
      <drafts.Autosave name="new rule"/>
    </div>
    <RoundEditor
      number={1}
      proposal={edit @draft.proposal}
      candidates={@candidates}
      on.discard={router.push("/")}
    >
      view hint() {
        <small class="muted">"The wording and cases can't be edited once the round is open."</small>
      }
    </RoundEditor>
  </form>
}
