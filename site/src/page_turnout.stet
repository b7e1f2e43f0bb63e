// Asks share/turnout.stet about the round that a screen shows.
import ../../share/turnout { Progress, Turnout }
import ../../src/rule_page { RulePage }

pub fn turnout_of(page: RulePage) -> Turnout {
  Turnout {
    readers: page.readers.map(it => Progress {
      reader_id: it.id,
      role: it.role,
      answered: it.answered,
    }),
    case_count: page.round.cases.size,
  }
}

// Returns the ids of the named readers who aren't excused.
pub fn awaited_ids(page: RulePage) -> List<Text> {
  page.named.filter(it => not it.is_excused).map(it => copy it.id)
}

pub fn unfinished_names(page: RulePage) -> List<Text> {
  ids = Set.of(turnout_of(page).unfinished(awaited_ids(page)))
  page.named.filter(it => ids.has(it.id)).map(it => copy it.name)
}
