// One rule: its wording on one side, and a round's cases on the other.
import widgets/relative_time { RelativeTime }
import ../../src/rule_page
import ./answering { AnswerSheet }
import ./case_results { CaseResults }
import ./rule_actions { RuleActions }
import ./shell { Shell }
import ./turnout { Turnout }
import ./verdict_banner { VerdictBanner }
import ./watching { WatchedCases }

view RuleScreen(id: Text, round: Int? = none) at "/rules/{id}" in Shell {
  live page = await Server.rule_page.show(id, round)

  <title>{@page.heading.title}</title>
  <header>
    <hgroup>
      <h1>{@page.heading.title}</h1>
      <p>
        if not @page.heading.area.is_blank() { "{@page.heading.area} · " }
        "{@page.analyst} · Round {@page.round.number} opened "
        <RelativeTime at={@page.round.opened_at} is_past={true}/>
      </p>
    </hgroup>
    <RuleActions page={@page}/>
  </header>
  <div class="spread">
    <div class="stack side-pane">
      <article class="card stack clause">
        <h2 class="eyebrow">"The wording"</h2>
        <blockquote class="wording">{@page.round.wording}</blockquote>
      </article>
      <Turnout readers={@page.readers} case_count={@page.round.cases.size}/>
    </div>
    <div class="stack">
      match @page.stage {
        :answering(own) => <AnswerSheet
          key={@page.round.number}
          rule_id={id}
          round={@page.round}
          own={own}
        />
        :closed(results) => {
          <VerdictBanner results={results} readers={@page.readers}/>
          <CaseResults cases={@page.round.cases} results={results.cases}/>
        }
        :put_away => <p class="empty">"These results are put away."</p>
        :watching(intents) => <WatchedCases cases={@page.round.cases} intents={intents}/>
      }
    </div>
  </div>
}
