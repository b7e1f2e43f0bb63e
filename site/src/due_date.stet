// A round's due date, as it's shown and changed.
import calls { Edit }
import editing { Draft }
import icons { Icon }
import locale
import time
import widgets/dialog
import ../../src/due_dates

// `today` is the server's, since the device's clock may be wrong and its day isn't UTC's.
pub fn is_overdue(due: time.Date?, today: time.Date) -> Bool { due is some(day) and day < today }

pub view DueDate(due: time.Date, is_late: Bool) {
  <p class="due">
    <Icon name={icons.calendar}/>
    <span>"Due {locale.date(due)}"</span>
    if is_late { <span class="badge danger">"Overdue"</span> }
  </p>
}

pub view DueDateField(edit due: Draft<time.Date?>) {
  <div>
    <label>
      "Due date"
      <input type="date" aria-label="Due date" value={edit @due}/>
      <small>"It's optional, and ends at midnight UTC. Nothing closes by itself."</small>
    </label>
  </div>
}

pub view DueDateButton(id: Text, number: Int, due: time.Date?) {
  var is_editing = false

  <button class="link small" on.click={@is_editing = true}>
    if due is none { "Set a due date" } else { "Change the date" }
  </button>
  if @is_editing {
    <DueDateDialog id={id} number={number} due={due} on.close={@is_editing = false}/>
  }
}

view DueDateDialog(id: Text, number: Int, due: time.Date?, on.close) {
  var draft = Draft.of(due)

  <dialog.Dialog aria-label="When is this round due?" on.close={on.close()}>
    <h2>"When is this round due?"</h2>
    <form
      edits={edit @draft}
      key={number}
      on.submit={
        await Server.due_dates.set(id, number, form)
        await on.close()
      }
    >
      <DueDateField due={edit @draft}/>
      <footer>
        <button class="primary">"Save"</button>
        if due is not none {
          <button
            type="button"
            on.click={
              _ = await Server.due_dates.set(id, number, Edit.of(due, none))
              await on.close()
            }
          >
            "Remove the date"
          </button>
        }
        <button type="button" on.click={on.close()}>"Cancel"</button>
      </footer>
    </form>
  </dialog.Dialog>
}
