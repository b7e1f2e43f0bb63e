// The fields in which an analyst says who is to read a round, and by when.
import editing { Draft }
import text_search
import widgets/combobox
import ../../share/likeness
import ../../src/proposals { Proposal }
import ../../src/roster { Candidate }
import ./due_date { DueDateField }
import ./phrasing { label_for }

// `candidates` is none until it has come.
pub view ReaderFields(edit proposal: Draft<Proposal>, candidates: [Candidate]?) {
  var typed = ""
  live chosen = (@proposal.readers.value() else []).map(id => option_for(id, candidates))
  live matches = candidates
    ?.filter(it => text_search.contains(label_for(it), @typed))
    .sorted_by(it => group_of(it.name, @typed))

  <div class="card stack readers">
    <div>
      <label for="readers">"Readers"</label>
      <combobox.MultiSelect
        id="readers"
        placeholder={if @chosen.is_empty() { "Every developer and tester" }}
        chosen={@chosen}
        options={@matches?.map(it => combobox.Option { value: it.id, label: label_for(it) })}
        on.search={@typed = value}
        on.change={@proposal.readers.set(value.map(option => copy option.value))}
      />
      <small class="muted">
        "If you name anyone, name a developer and a tester. The round then needs everyone you name."
      </small>
    </div>
    <DueDateField due={edit @proposal.due}/>
  </div>
}

// Enter picks the first, so a name goes before a role that happens to have the same letters.
fn group_of(name: Str, typed: Str) -> Int {
  if likeness.key(name) == likeness.key(typed) { return 0 }
  if text_search.contains(name, typed) { 1 } else { 2 }
}

// A draft can outlast a reader's account, and she then has to be able to take them out of it.
fn option_for(id: Str, candidates: [Candidate]?) -> combobox.Option {
  known = candidates else return combobox.Option { value: id, label: "…" }
  label = known.first_where(it => it.id == id).map(label_for) else "Someone who can't be named"
  combobox.Option { value: id, label }
}
