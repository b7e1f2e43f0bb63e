// The first screen: what's waiting for this person, and where every rule stands.
import icons { Icon }
import time
import ../../share/reading { Status }
import ../../src/account
import ../../src/due_dates
import ../../src/left_behind
import ../../src/rulebook
import ../../src/rulebook { ListedRule, Task }
import ./due_date { DueDate, is_overdue }
import ./rule_table { RuleTable }
import ./shell { Shell }

view HomeScreen(edit archived: Bool = false) at "/" in Shell {
  live me = await Server.account.me()
  live overview = await Server.rulebook.overview()
  live today = await Server.due_dates.today()
  live waiting = @overview.tasks.filter(
    it => it.step is not :chase | :move_date or is_overdue(it.rule.due, @today)
  )
  live current = @overview.rules.filter(rule => not rule.is_archived)
  live archive = @overview.rules.filter(rule => rule.is_archived)

  <header>
    <h1>"Rules"</h1>
    if @me.role.writes_rules() {
      <a class="button primary" href="/new"><Icon name={icons.plus}/>"Post a rule"</a>
    }
  </header>
  if @overview.rules.is_empty() {
    <div class="empty">
      <Icon name={icons.book_open}/>
      <h2>"No rules have been posted yet."</h2>
      if @me.role.writes_rules() {
        <p>"Post one with a few invented cases, and find out whether it reads as you mean it."</p>
      } else {
        <p>"When an analyst opens a round, it'll be waiting for you here."</p>
      }
    </div>
  } else {
    <Standing rules={@current}/>
    <h2>"Waiting for you"</h2>
    if @me.role is :admin {
      <AdminTasks own={@waiting} today={@today}/>
    } else {
      <Tasks own={@waiting} inherited={some([])} today={@today}/>
    }
    <header>
      <h2>
        if @archived { "Archived rules" } else { "All rules" }
      </h2>
      if @archived or not @archive.is_empty() {
        <label>
          <input type="checkbox" role="switch" checked={edit @archived}/>
          "Archived ({@archive.size})"
        </label>
      }
    </header>
    <RuleTable rules={if @archived { @archive } else { @current }}/>
  }
}

view Standing(rules: List<ListedRule>) {
  <dl class="stats">
    for status in Status.all key status {
      <div>
        <dt class="status {status.tone}">{status.label}</dt>
        <dd>"{rules.count(rule => rule.status == status)}"</dd>
      </div>
    }
  </dl>
}

view AdminTasks(own: List<Task>, today: time.Date) {
  live inherited = Server.left_behind.tasks()

  <Tasks own={own} inherited={@inherited} today={today}/>
}

// `inherited` is none until it has come.
view Tasks(own: List<Task>, inherited: List<Task>?, today: time.Date) {
  if own.is_empty() and inherited?.size == 0 { <p class="muted">"Nothing, for now."</p> }
  <ul class="tasks">
    for task in own { <TaskCard task={task} today={today}/> }
    for task in inherited else [] { <TaskCard task={task} today={today}/> }
  </ul>
}

view TaskCard(task: Task, today: time.Date) {
  <li>
    <a class="card task" href="/rules/{task.id}">
      <h3>{task.rule.title}</h3>
      <p class="excerpt">{task.rule.wording}</p>
      if task.rule.status is :open and task.rule.due is some(due) {
        <DueDate due={due} is_late={is_overdue(due, today)}/>
      }
      <p class="step">{prompt(task)}<Icon name={icons.arrow_right}/></p>
    </a>
  </li>
}

fn prompt(task: Task) -> Text {
  match task.step {
    :answer(tally) if tally.answered == 0 => "Answer {tally.cases.with_noun("case", "cases")}"
    :answer(tally) => "Finish: {tally.answered} of {tally.cases} answered"
    :close => "Both roles have answered. Ready to close"
    :chase => "Overdue. Remind its readers, or close it"
    :move_date => "Overdue. Move its date, or close it"
    :reword => "Misread in round {task.rule.round}. See where"
    :ask_again => "Too few answered round {task.rule.round}. Ask again"
    :close_for_leaver => "Its analyst has left. Close the round"
    :hand_over => "Its analyst has left. Hand it over"
  }
}
