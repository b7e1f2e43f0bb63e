// The highlighter: readers mark the words that they found unclear, and the results add those up.
import icons { Icon }
import ../../share/words
import ../../src/answers { WordRef }
import ../../src/results { Doubts }
import ../../src/rule_page { ShownRound }

pub view MarkableWording(rule_id: Text, round: ShownRound, marked: List<Int>) {
  // The words are buttons only on request, so that they're otherwise easy to read and to tab past.
  var is_marking = false

  if @is_marking {
    <blockquote class="wording">
      for i, word in words.split(round.wording) key i {
        if not word.text.is_blank() {
          <WordButton
            at={WordRef { rule_id, round: round.number, word: i }}
            text={word.text}
            is_saved_marked={marked.has(i)}
          />
        }
        {word.gap}
      }
    </blockquote>
  } else {
    counts = List.filled_by(words.split(round.wording).size, i => marked.count(it => it == i))
    <Highlighted wording={round.wording} counts={counts}/>
  }
  <div class="row">
    <button class="small" on.click={@is_marking = not @is_marking}>
      <Icon name={icons.highlighter}/>
      if @is_marking { "Done marking" } else { "Mark unclear words" }
    </button>
    if @is_marking {
      <small class="muted">"Press each word that made you unsure."</small>
    }
  </div>
}

view WordButton(at: WordRef, text: Text, is_saved_marked: Bool) {
  live is_marked = Server.answers.mark.pending_for(at)?.is_marked else is_saved_marked

  <button
    class="plain word"
    aria-pressed={@is_marked}
    on.click={Server.answers.mark(at, not @is_marked)}
  >
    {text}
  </button>
}

pub view DoubtedWording(wording: Text, doubts: Doubts) {
  <Highlighted wording={wording} counts={doubts.marks_by_word}/>
  <DoubtList doubts={doubts}/>
}

pub view DoubtList(doubts: Doubts) {
  if not doubts.phrases.is_empty() {
    <h3 class="eyebrow">"Marked as unclear"</h3>
    <ul class="doubts">
      for doubt in doubts.phrases {
        <li><q>{doubt.phrase}</q>" "<small class="muted">{doubt.readers.join(", ")}</small></li>
      }
    </ul>
  }
}

// The more marks a word has, the stronger its color.
view Highlighted(wording: Text, counts: List<Int>) {
  live most = counts.max() else 0

  <blockquote class="wording">
    for i, word in words.split(wording) key i {
      if counts[i] == 0 {
        "{word.text}{word.gap}"
      } else {
        runs_on = (counts.get(i + 1) else 0) > 0
        <mark style.--strength="{20 + 55 * counts[i] / @most}%">
          {word.text}
          if runs_on { {word.gap} }
        </mark>
        if not runs_on { {word.gap} }
      }
    }
  </blockquote>
}
