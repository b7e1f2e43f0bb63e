// One rule: its wording on one side, and a round's cases on the other.
import icons { Icon }
import router
import time
import widgets/relative_time { RelativeTime }
import widgets/tabs
import ../../share/reading { Status }
import ../../src/due_dates
import ../../src/rule_page
import ../../src/rule_page { RulePage }
import ./answer_grid { AnswerGrid }
import ./answering { AnswerSheet }
import ./case_results { CaseResults }
import ./due_date { DueDate, DueDateButton, is_overdue }
import ./named_readers { NamedReaders, may_chase }
import ./reader_lists { ReadersByRole }
import ./rule_actions { RuleActions }
import ./shell { Shell }
import ./status_badge { StatusBadge }
import ./verdict_banner { VerdictBanner }
import ./watching { WatchedCases }
import ./wording { WordingCard }

// With no `round` it shows the latest, and so moves on when another opens.
view RuleScreen(id: Text, round: Int? = none) at "/rules/{id}" in Shell {
  live page = await Server.rule_page.show(id, round)
  live today = await Server.due_dates.today()

  <title>{@page.heading.title}</title>
  <header>
    <hgroup>
      <h1>{@page.heading.title}</h1>
      <p>
        if not @page.heading.area.is_blank() { "{@page.heading.area} · " }
        "{@page.analyst} · Round {@page.round.number} opened "
        <RelativeTime at={@page.round.opened_at} is_past={true}/>
      </p>
    </hgroup>
    <RuleActions page={@page}/>
  </header>
  if @page.is_archived {
    <p class="alert"><Icon name={icons.archive}/>"This rule has been archived."</p>
  }
  <RoundTabs id={id} statuses={@page.statuses} selected={@page.round.number}/>
  <tabs.Panel id="rounds" class="spread" key={@page.round.number}>
    <div class="stack side-pane">
      <Deadline page={@page} today={@today}/>
      <WordingCard page={@page}/>
      if @page.stage is not :closed(_) {
        if @page.named.is_empty() {
          <ReadersByRole readers={@page.readers} case_count={@page.round.cases.size}/>
        } else {
          <NamedReaders page={@page}/>
        }
      }
    </div>
    <div class="stack"><Cases page={@page}/></div>
  </tabs.Panel>
}

view Deadline(page: RulePage, today: time.Date) {
  live is_open = page.stage is :answering(_) | :watching(_)

  <div class="row deadline">
    if page.round.due is some(due) {
      <DueDate due={due} is_late={@is_open and is_overdue(due, today)}/>
    }
    if may_chase(page) {
      <DueDateButton id={page.id} number={page.round.number} due={page.round.due}/>
    }
  </div>
}

view RoundTabs(id: Text, statuses: List<Status>, selected: Int) {
  fn show(number: Int) {
    if number == statuses.size {
      router.push("/rules/{id}")
    } else {
      router.push("/rules/{id}?round={number}")
    }
  }

  <tabs.Tabs
    id="rounds"
    aria-label="Rounds"
    items={List.filled_by(statuses.size, i => Int(i) + 1)}
    selected={selected}
    on.select={show(value)}
  >
    view label(number) {
      "Round {number} "
      <StatusBadge status={statuses[number - 1]}/>
    }
  </tabs.Tabs>
}

view Cases(page: RulePage) {
  match page.stage {
    :answering(own) => <AnswerSheet rule_id={page.id} round={page.round} own={own.answers}/>
    :watching(intents) => <WatchedCases cases={page.round.cases} intents={intents}/>
    :closed(results) => {
      <VerdictBanner page={page} results={results}/>
      if not page.readers.is_empty() {
        <AnswerGrid cases={page.round.cases} results={results.cases} readers={page.readers}/>
      }
      <CaseResults cases={page.round.cases} results={results.cases}/>
    }
    :put_away => {
      <div class="empty">
        <Icon name={icons.lock}/>
        <p>
          "These results would give away round {page.statuses.size}. They'll be back when it closes."
        </p>
      </div>
    }
  }
}
