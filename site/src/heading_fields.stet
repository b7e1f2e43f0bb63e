// The fields for what a rule is filed under.
import editing { Draft }
import text_search
import widgets/combobox
import ../../share/questions { Heading }
import ../../src/rulebook
import ./layout { Field }

// It suggests the areas that are in use, so that one isn't spelled in several ways.
pub view HeadingFields(edit heading: Draft<Heading>) {
  live areas = Server.rulebook.areas()
  live typed = copy @heading.area.text()

  <Field label="Title" value={edit @heading.title} required/>
  <div>
    <label>
      "Area"
      <combobox.Combobox
        placeholder="Such as Claims or Billing"
        form-part={edit @heading.area}
        text={@typed}
        options={(@areas else []).filter(
          area => area != @typed and text_search.contains(area, @typed)
        )}
        on.input={editing.enter(edit @heading.area, value)}
        on.pick={editing.enter(edit @heading.area, value)}
      >
        view row(area) { {area} }
      </combobox.Combobox>
    </label>
  </div>
}
