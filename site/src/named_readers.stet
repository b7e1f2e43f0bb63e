// Who is named in a round, how far they've got, and what its analyst can do about that.
import icons { Icon }
import widgets/dialog
import widgets/toasts
import ../../src/reminders
import ../../src/roster
import ../../src/rule_page { NamedReader, RulePage }
import ./phrasing { label_for }
import ./reader_lists { ReaderRow }

pub view NamedReaders(page: RulePage) {
  live others = page.readers.filter(reader => not page.named.any(it => it.id == reader.id))
  live case_count = page.round.cases.size
  var is_naming = false

  <div class="roster">
    <h2 class="eyebrow">"Named readers"</h2>
    <ul class="named">
      for reader in page.named {
        <ReaderRow
          name={reader.name}
          role={reader.role}
          answered={reader.answered}
          case_count={@case_count}
        >
          if reader.is_excused { <span class="badge">"Excused"</span> }
          if may_chase(page) {
            <ExcuseButton id={page.id} number={page.round.number} reader={reader}/>
          }
        </ReaderRow>
      }
    </ul>
    if may_chase(page) {
      <div class="row">
        <button class="small" on.click={@is_naming = true}>
          <Icon name={icons.user_plus}/>
          "Name another"
        </button>
        <RemindButton id={page.id} number={page.round.number}/>
      </div>
      if @is_naming { <NameDialog page={page} on.close={@is_naming = false}/> }
    }
    if not @others.is_empty() {
      <h2 class="eyebrow">"Other readers"</h2>
      <ul class="others">
        for reader in @others {
          <ReaderRow
            name={reader.name}
            role={reader.role}
            answered={reader.answered}
            case_count={@case_count}
          />
        }
      </ul>
    }
  </div>
}

pub fn may_chase(page: RulePage) -> Bool { page.actions.has(:chase) and page.stage is :watching(_) }

view ExcuseButton(id: Text, number: Int, reader: NamedReader) {
  if reader.is_excused {
    <button
      class="link small"
      aria-label="Name again: {reader.name}"
      on.click={await Server.roster.name(id, number, reader.id)}
    >
      "Name again"
    </button>
  } else {
    <button
      class="link small"
      aria-label="Excuse {reader.name}"
      on.click={await Server.roster.excuse(id, number, reader.id)}
    >
      "Excuse"
    </button>
  }
}

view RemindButton(id: Text, number: Int) {
  <button
    class="small"
    on.click={
      count = await Server.reminders.send(id, number)
      if count == 0 {
        toasts.show("There's nobody to remind.")
      } else {
        toasts.show("{count.with_noun("reader", "readers")} will be reminded.", kind: :success)
      }
    }
  >
    <Icon name={icons.bell}/>
    "Remind"
  </button>
}

view NameDialog(page: RulePage, on.close) {
  live candidates = Server.roster.candidates()
  live unnamed =
    (@candidates else []).filter(person => not page.named.any(it => it.id == person.id))

  <dialog.Dialog aria-label="Name another reader" on.close={on.close()}>
    <h2>"Name another reader"</h2>
    <form
      on.submit={
        await Server.roster.name(page.id, page.round.number, form)
        await on.close()
      }
    >
      <label>
        "Reader"
        <select name="reader_id" required>
          <option value="">"Choose someone"</option>
          for person in @unnamed { <option value={person.id}>{label_for(person)}</option> }
        </select>
      </label>
      <footer>
        <button class="primary">"Name them"</button>
        <button type="button" on.click={on.close()}>"Cancel"</button>
      </footer>
    </form>
  </dialog.Dialog>
}
