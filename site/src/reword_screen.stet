// Where an analyst rewords a rule, with the last round's findings beside each case.
import drafts
import editing { Draft }
import router
import widgets/toasts
import ../../share/likeness
import ../../share/questions { Case, no_new_case_text }
import ../../src/proposals { Proposal }
import ../../src/results { CaseResult, Results }
import ../../src/roster
import ../../src/roster { Candidate }
import ../../src/rounds
import ../../src/rule_page
import ../../src/rule_page { RulePage, ShownRound }
import ../../src/rulebook
import ./case_results { FindingBadges, ReadersNotes, describe }
import ./marking { DoubtList }
import ./page_turnout { awaited_ids }
import ./proposal_fields { WordingField }
import ./round_editor { RoundEditor }
import ./row_ids
import ./shell { Shell }
import ./wording { WordingChanges, has_changes }

view RewordScreen(id: Text) at "/rules/{id}/reword" in Shell {
  live page = await Server.rule_page.show(id, none)
  live asked = await Server.rulebook.asked_situations(id)

  <title>"Reword {@page.heading.title}"</title>
  <header>
    <hgroup>
      <h1>"Reword “{@page.heading.title}”"</h1>
      <p>"Everyone answers afresh. Earlier answers don't count toward the new round."</p>
    </hgroup>
  </header>
  if @page.actions.has(:reword) and @page.stage is :closed(results) {
    <Editor page={@page} results={results} asked={@asked}/>
  } else {
    <div class="empty">
      <p>"A rule can be reworded only by its analyst, and only between rounds."</p>
      <a class="button" href="/rules/{id}">"Back to the rule"</a>
    </div>
  }
}

// Only an analyst may ask who can be named, and the form's first readers depend on that.
view Editor(page: RulePage, results: Results, asked: List<Text>) {
  live candidates = Server.roster.candidates()

  if @candidates is some(candidates) {
    <RewordForm
      key={page.round.number}
      id={page.id}
      last={page.round}
      results={results}
      asked={asked}
      readers={still_named(page, candidates)}
      candidates={candidates}
    />
  }
}

fn still_named(page: RulePage, candidates: [Candidate]) -> List<Text> {
  kept = Set.of(awaited_ids(page))
  candidates.map(it => copy it.id).filter(id => kept.has(id))
}

view RewordForm(
  id: Text,
  last: ShownRound,
  results: Results,
  asked: List<Text>,
  readers: List<Text>,
  candidates: List<Candidate>,
) {
  var draft =
    Draft<Proposal>.blank().preset((edit new) => new.set(as_proposal(last, results.cases, readers)))
  live next = last.number + 1
  live wording = copy @draft.wording.text()
  live has_new_case = @draft.cases.any(case => {
    situation = case.situation.text()
    not situation.is_blank() and not asked.has(likeness.key(situation))
  })

  <form
    class="spread"
    edits={edit @draft}
    key={last.number}
    on.submit={
      await Server.rounds.reword(id, last.number, form)
      toasts.show("The new round is open.", kind: :success)
      router.push("/rules/{id}")
    }
  >
    <div class="stack side-pane">
      <WordingField proposal={edit @draft}/>
      <DoubtList doubts={results.doubts}/>
      if has_changes(last.wording, @wording) {
        <h2 class="eyebrow">"Changes since round {last.number}"</h2>
        <WordingChanges before={last.wording} after={@wording}/>
      }
      <drafts.Autosave name="round {@next}"/>
    </div>
    <RoundEditor
      number={@next}
      proposal={edit @draft}
      candidates={candidates}
      on.discard={router.push("/rules/{id}")}
    >
      view warning() {
        if not @has_new_case {
          <p class="alert warning" role="status">{no_new_case_text}</p>
        }
      }
      view history(case_id, situation) {
        if last.cases.get(case_id) is some(case) {
          <LastTime case={case} result={results.cases[case_id]}/>
        }
        if asked.has(likeness.key(situation)) {
          <p class="muted repeated">
            "Readers have seen this case's answer. Change its details, so that they read and don't recall."
          </p>
        }
      }
    </RoundEditor>
  </form>
}

view LastTime(case: Case, result: CaseResult) {
  <div class="last-time">
    <p class="row"><b>"Last round"</b><FindingBadges finding={result.finding}/></p>
    for misreading in result.finding.misreadings key misreading.role {
      <p>{describe(misreading, case)}</p>
    }
    <ReadersNotes responses={result.responses}/>
  </div>
}

// A case that's carried over has its old position as its id, which is how its findings are found.
fn as_proposal(round: ShownRound, results: [CaseResult], readers: [Text]) -> Proposal {
  cases =
    List.filled_by(round.cases.size, i => row_ids.as_row(i, round.cases[i], results[i].intent))
  Proposal { wording: round.wording, cases, readers }
}
