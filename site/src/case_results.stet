// How each case in a closed round was read.
import avatar { Avatar }
import icons { Icon }
import ../../share/questions { Case }
import ../../share/reading { Choice, Finding, Misreading, ReaderRole }
import ../../src/results { CaseResult, Response }
import ./lettering { Letter, choice_text, choices_in }

pub view CaseResults(cases: List<Case>, results: List<CaseResult>) {
  for i, case in cases key i {
    <CaseResultCard number={i + 1} case={case} result={results[i]}/>
  }
}

view CaseResultCard(number: Int, case: Case, result: CaseResult) {
  <article
    id="case-{number}"
    class="card case"
    class.misread={not result.finding.misreadings.is_empty()}
  >
    <header>
      <h3 class="eyebrow">"Case {number}"</h3>
      <FindingBadges finding={result.finding}/>
    </header>
    <p class="situation">{case.situation}</p>
    for misreading in result.finding.misreadings key misreading.role {
      <p class="alert danger">
        <Icon name={icons.triangle_alert}/>
        {describe(misreading, case)}
      </p>
    }
    <div class="outcomes">
      <div class="votes-heading" aria-hidden="true">
        for role in ReaderRole.all key role { <span class="eyebrow">{role.plural}</span> }
      </div>
      for i, choice in choices_in(case) key i {
        if choice is :cannot_tell and not result.responses.any(it => it.choice == choice) {
          continue
        }
        <Votes case={case} choice={choice} result={result}/>
      }
    </div>
    if not result.intent.reason.is_blank() {
      <p class="note reason"><b>"The analyst's reason: "</b>{result.intent.reason}</p>
    }
    <ReadersNotes responses={result.responses}/>
  </article>
}

pub view FindingBadges(finding: Finding) {
  if not finding.misreadings.is_empty() { <span class="badge danger">"A whole role misread"</span> }
  if finding.is_split { <span class="badge warning">"Readers split"</span> }
  if finding.answered == 0 {
    <span class="badge">"No answers"</span>
  } else if finding.matching == finding.answered {
    <span class="badge success">"Read as intended"</span>
  }
}

pub fn describe(misreading: Misreading, case: Case) -> Text {
  who: Text = match misreading.readers {
    1 => "The only {misreading.role.name}"
    2 => "Both {misreading.role.name}s"
    else => "All {misreading.readers} {misreading.role.name}s"
  }

  "{who} who answered chose “{choice_text(case, misreading.choice)}”."
}

// One outcome, and who chose it in each role.
view Votes(case: Case, choice: Choice, result: CaseResult) {
  live is_intended = choice == :outcome(result.intent.outcome)

  <div class="outcome votes" class.intended={@is_intended} class.unsure={choice is :cannot_tell}>
    <Letter choice={choice}/>
    <span>
      {choice_text(case, choice)}
      if @is_intended { <small class="success">"Intended"</small> }
    </span>
    for role in ReaderRole.all key role {
      <ul class="voters" data-role={role.name} aria-label={role.plural}>
        for response in result.responses if response.role == role and response.choice == choice {
          <li data-tip={response.name}>
            <Avatar name={response.name} aria-hidden="true"/>
            <span class="sr-only">{response.name}</span>
          </li>
        }
      </ul>
    }
  </div>
}

pub view ReadersNotes(responses: List<Response>) {
  for response in responses if not response.note.is_blank() {
    <p class="note"><b>"{response.name}, {response.role.name}: "</b>{response.note}</p>
  }
}
