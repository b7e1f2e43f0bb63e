// The things that are done to a rule less often.
import editing { Draft }
import icons { Icon }
import widgets/dialog
import widgets/menus
import ../../share/questions { Heading }
import ../../src/people
import ../../src/rule_page { RulePage }
import ../../src/upkeep
import ./heading_fields { HeadingFields }

pub view RuleMenu(page: RulePage) {
  live is_between_rounds = page.statuses.last() is not some(:open)
  live may_rename = page.actions.has(:rename)
  live may_archive = page.actions.has(:archive) and @is_between_rounds
  live may_hand_over = page.actions.has(:hand_over) and @is_between_rounds
  var is_renaming = false
  var is_handing_over = false

  if @may_rename or @may_archive or @may_hand_over {
    <menus.Menu class="icon" aria-label="More">
      view label() { <Icon name={icons.ellipsis}/> }
      if @may_rename {
        <menus.MenuItem on.click={@is_renaming = true}>"Rename"</menus.MenuItem>
      }
      if @may_hand_over {
        <menus.MenuItem on.click={@is_handing_over = true}>"Hand over"</menus.MenuItem>
      }
      if @may_archive {
        <menus.MenuItem on.click={await Server.upkeep.set_archived(page.id, not page.is_archived)}>
          if page.is_archived { "Restore" } else { "Archive" }
        </menus.MenuItem>
      }
    </menus.Menu>
  }
  if @is_renaming {
    <RenameDialog id={page.id} heading={page.heading} on.close={@is_renaming = false}/>
  }
  if @is_handing_over {
    <HandOverDialog id={page.id} on.close={@is_handing_over = false}/>
  }
}

view RenameDialog(id: Text, heading: Heading, on.close) {
  var draft = Draft.of(heading)

  <dialog.Dialog aria-label="Rename this rule" on.close={on.close()}>
    <h2>"Rename this rule"</h2>
    <form
      edits={edit @draft}
      key={id}
      on.submit={
        await Server.upkeep.rename(id, form)
        await on.close()
      }
    >
      <HeadingFields heading={edit @draft}/>
      <footer>
        <button class="primary">"Save"</button>
        <button type="button" on.click={on.close()}>"Cancel"</button>
      </footer>
    </form>
  </dialog.Dialog>
}

view HandOverDialog(id: Text, on.close) {
  live everyone = Server.people.list()
  live analysts = (@everyone else []).filter(it => it.role.writes_rules() and not it.is_disabled)

  <dialog.Dialog aria-label="Hand this rule over" on.close={on.close()}>
    <h2>"Hand this rule over"</h2>
    <form
      on.submit={
        await Server.upkeep.hand_over(id, form)
        await on.close()
      }
    >
      <label>
        "Its new analyst"
        <select name="analyst_id" required>
          <option value="">"Choose someone"</option>
          for person in @analysts { <option value={person.id}>{person.name}</option> }
        </select>
      </label>
      <footer>
        <button class="primary">"Hand it over"</button>
        <button type="button" on.click={on.close()}>"Cancel"</button>
      </footer>
    </form>
  </dialog.Dialog>
}
