// Who has answered a round, and how far they've got.
import avatar { Avatar }
import ../../share/reading { ReaderRole }
import ../../src/rule_page { Reader }

// This is for a round that has nobody named.
pub view ReadersByRole(readers: List<Reader>, case_count: Int) {
  <div class="turnout">
    for role in ReaderRole.all key role {
      <div>
        <h2 class="eyebrow">{role.plural}</h2>
        if not readers.any(reader => reader.role == role) { <p class="muted">"No answers yet"</p> }
        <ul>
          for reader in readers if reader.role == role {
            <ReaderRow name={reader.name} answered={reader.answered} case_count={case_count}/>
          }
        </ul>
      </div>
    }
  </div>
}

// A list that's headed by its readers' role leaves out `role`.
pub view ReaderRow(
  name: Text,
  role: ReaderRole? = none,
  answered: Int,
  case_count: Int,
  children: view(),
) {
  <li>
    <Avatar name={name} aria-hidden="true"/>
    <span class="name">
      {name}
      if role is some(shown) { " " <small class="muted">{shown.title}</small> }
    </span>
    children()
    <small class="answered {if answered == case_count { "success" } else { "muted" }}">
      "{answered} of {case_count}"
    </small>
  </li>
}
