// Who has answered a round, and how far they've got.
import avatar { Avatar }
import ../../share/reading { ReaderRole }
import ../../src/rule_page { Reader }

pub view Turnout(readers: List<Reader>, case_count: Int) {
  <div class="turnout">
    for role in ReaderRole.all key role {
      <div>
        <h2 class="eyebrow">{role.plural}</h2>
        if not readers.any(reader => reader.role == role) { <p class="muted">"No answers yet"</p> }
        <ul>
          for reader in readers if reader.role == role {
            <li>
              <Avatar name={reader.name} aria-hidden="true"/>
              <span class="name">{reader.name}</span>
              <small class={if reader.answered == case_count { "success" } else { "muted" }}>
                "{reader.answered} of {case_count}"
              </small>
            </li>
          }
        </ul>
      </div>
    }
  </div>
}
