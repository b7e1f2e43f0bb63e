// A closed round's verdict, and which of the conditions for "understood" it met.
import icons { Icon }
import widgets/relative_time { RelativeTime }
import ../../share/reading { ReaderRole, Verdict }
import ../../src/results { Results }
import ../../src/rule_page { Reader }

table headline(verdict: Verdict) -> Str {
  :understood      => "Everyone read it alike"
  :misread         => "This wording wasn't read as intended"
  :too_few_answers => "Too few answers to tell"
}

pub view VerdictBanner(results: Results, readers: List<Reader>) {
  live answered = results.cases.sum(case => case.finding.answered)
  live matching = results.cases.sum(case => case.finding.matching)

  <div class="card verdict" data-verdict={results.verdict.name}>
    <h2>{headline(results.verdict)}</h2>
    <ul>
      for role in ReaderRole.all key role {
        finished = readers.count(it => it.role == role and it.answered == results.cases.size)
        <Condition is_met={finished > 0}>
          if finished == 0 {
            "No {role.name}"
          } else {
            {finished.with_noun(role.name, "{role.name}s")}
          }
          " answered every case"
        </Condition>
      }
      if @answered > 0 {
        <Condition is_met={@matching == @answered}>
          "{@matching} of {@answered.with_noun("answer", "answers")} matched the analyst's"
        </Condition>
      }
    </ul>
    <small class="muted">
      "Closed by {results.closed_by} "
      <RelativeTime at={results.closed_at} is_past={true}/>
    </small>
  </div>
}

view Condition(is_met: Bool, children: view()) {
  <li class.unmet={not is_met}>
    if is_met { <Icon name={icons.circle_check}/> } else { <Icon name={icons.circle_x}/> }
    <span>children()</span>
  </li>
}
