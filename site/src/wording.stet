// A rule's wording, and what has changed in it.
import extra/diff_view
import extra/prose_diff
import ../../share/likeness
import ../../src/rule_page { RulePage }
import ./marking { DoubtedWording, MarkableWording }

pub view WordingCard(page: RulePage) {
  live is_current = page.round.number == page.statuses.size

  <article class="card stack clause">
    <h2 class="eyebrow">
      if @is_current { "Current wording" } else { "Earlier wording" }
    </h2>
    match page.stage {
      :answering(own) => <MarkableWording
        rule_id={page.id}
        round={page.round}
        marked={own.marked_words}
      />
      :closed(results) => <DoubtedWording wording={page.round.wording} doubts={results.doubts}/>
      else => <blockquote class="wording">{page.round.wording}</blockquote>
    }
    if page.earlier_wording is some(earlier) and has_changes(earlier, page.round.wording) {
      <details>
        <summary>"What changed since round {page.round.number - 1}"</summary>
        <WordingChanges before={earlier} after={page.round.wording}/>
      </details>
    }
  </article>
}

// A word processor may curl every quotation mark, and those aren't changes to show.
pub fn has_changes(before: Str, after: Str) -> Bool {
  likeness.straightened(before) != likeness.straightened(after)
}

pub view WordingChanges(before: Str, after: Str) {
  <diff_view.Prose
    class="changes"
    before={prose_diff.from_text(likeness.straightened(before))}
    after={prose_diff.from_text(likeness.straightened(after))}
    whole_text={true}
  />
}
