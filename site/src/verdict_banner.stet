// A closed round's verdict, and which of the conditions for "understood" it met.
import icons { Icon }
import widgets/relative_time { RelativeTime }
import ../../share/questions { Case }
import ../../share/reading { ReaderRole, Verdict }
import ../../src/results { Results }
import ../../src/rule_page { RulePage }
import ./case_results { describe }
import ./page_turnout { turnout_of, unfinished_names }
import ./phrasing { in_words }

table headline(verdict: Verdict) -> Str {
  :understood      => "Everyone read it alike"
  :misread         => "This wording wasn't read as intended"
  :too_few_answers => "Too few answers to tell"
}

pub view VerdictBanner(page: RulePage, results: Results) {
  live answered = results.cases.sum(case => case.finding.answered)
  live matching = results.cases.sum(case => case.finding.matching)
  live turnout = turnout_of(page)
  live late = unfinished_names(page)
  live excused = page.named.filter(it => it.is_excused).map(it => copy it.name)

  <div class="card verdict" data-verdict={results.verdict.name}>
    <h2>{headline(results.verdict)}</h2>
    <ul>
      for role in ReaderRole.all key role {
        finished = @turnout.finishers(role)
        <Condition is_met={finished > 0}>
          if finished == 0 {
            "No {role.name}"
          } else {
            {finished.with_noun(role.name, "{role.name}s")}
          }
          " answered every case"
        </Condition>
      }
      if not page.named.is_empty() {
        <Condition is_met={@late.is_empty()}>
          if not @late.is_empty() {
            "{in_words(@late)} didn't finish"
          } else if @excused.is_empty() {
            "Every named reader finished"
          } else {
            "Every named reader who wasn't excused finished"
          }
        </Condition>
      }
      if @answered > 0 {
        <Condition is_met={@matching == @answered}>
          "{@matching} of {@answered.with_noun("answer", "answers")} matched the analyst's"
        </Condition>
      }
    </ul>
    if not @excused.is_empty() { <p class="excused">"Excused: {in_words(@excused)}"</p> }
    <Highlights cases={page.round.cases} results={results}/>
    <small class="muted">
      "Closed by {results.closed_by} · "
      <RelativeTime at={results.closed_at} is_past={true}/>
    </small>
  </div>
}

// What a whole role misread is the most urgent finding, so it's repeated at the top.
view Highlights(cases: List<Case>, results: Results) {
  if results.cases.any(result => not result.finding.misreadings.is_empty()) {
    <div class="highlights">
      for i, result in results.cases key i {
        for misreading in result.finding.misreadings key misreading.role {
          <p><a href="#case-{i + 1}">"Case {i + 1}"</a>": {describe(misreading, cases[i])}"</p>
        }
      }
    </div>
  }
}

view Condition(is_met: Bool, children: view()) {
  <li class.unmet={not is_met}>
    if is_met { <Icon name={icons.circle_check}/> } else { <Icon name={icons.circle_x}/> }
    <span>children()</span>
  </li>
}
