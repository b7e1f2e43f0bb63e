// An open round, for someone who isn't answering it.
import icons { Icon }
import ../../share/questions { Case, Intent }
import ./lettering { Letter }

// Only the round's analyst is sent `intents`.
pub view WatchedCases(cases: List<Case>, intents: List<Intent>?) {
  <p class="alert">
    <Icon name={icons.lock}/>
    if intents is none {
      "The answers and the intended outcomes are hidden until this round closes."
    } else {
      "Only you can see your intended outcomes. You'll see the answers when the round closes."
    }
  </p>
  for i, case in cases key i {
    <WatchedCase number={i + 1} case={case} intent={intents?.get(i)}/>
  }
}

view WatchedCase(number: Int, case: Case, intent: Intent?) {
  <article class="card case">
    <h3 class="eyebrow">"Case {number}"</h3>
    <p class="situation">{case.situation}</p>
    <ul class="outcomes">
      for i, outcome in case.outcomes key i {
        <li class="outcome" class.intended={intent?.outcome == i}>
          <Letter choice={:outcome(i)}/>
          <span>{outcome}</span>
          if intent?.outcome == i { <span class="badge success">"Intended"</span> }
        </li>
      }
    </ul>
    if intent is some(meant) and not meant.reason.is_blank() { <p class="muted">{meant.reason}</p> }
  </article>
}
