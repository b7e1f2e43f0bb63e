// The main pane of both editors, with their only buttons that open or discard a round. Each screen
// has its own form and side pane, since Stet needs a draft, its form and its Autosave in one view.
import editing { Draft }
import widgets/dialog
import ../../src/proposals { Proposal }
import ../../src/roster { Candidate }
import ./proposal_fields { CaseList }
import ./reader_fields { ReaderFields }

// `warning` goes above the cases, `history` in each, and `hint` beside the buttons. `on.discard` is
// called once the draft has gone.
pub view RoundEditor(
  number: Int,
  edit proposal: Draft<Proposal>,
  candidates: [Candidate]?,
  warning: view(),
  history: view(Int, Text),
  hint: view(),
  on.discard,
) {
  <div class="stack">
    warning()
    <CaseList proposal={edit @proposal} history={history}/>
    <ReaderFields proposal={edit @proposal} candidates={candidates}/>
    <footer class="row">
      // Enter in a field would press a submit button, and opening can't be undone.
      <button type="button" class="primary" on.click={form.submit()}>"Open round {number}"</button>
      <button
        type="button"
        on.click={
          if await confirm_discard() {
            form.reset()
            await on.discard()
          }
        }
      >
        "Discard"
      </button>
      hint()
    </footer>
  </div>
}

fn confirm_discard() -> Bool {
  await dialog.confirm("Discard what you've written?", accept: "Discard it", is_destructive: true)
}
