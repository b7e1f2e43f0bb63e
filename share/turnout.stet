// Who has finished a round, and who hasn't. "Ready to close", "Remind", the question before closing
// and the results' list of conditions all go by this. The verdict goes by the answers themselves.
import ./reading { ReaderRole }

// How many cases someone has answered. That's all that others may know while the round is open.
pub data Progress { reader_id: Text, role: ReaderRole, answered: Int }

// `readers` has everyone who has answered anything, named or not.
pub data Turnout { readers: List<Progress>, case_count: Int }

fn Turnout.has_finished(self, reader: Progress) -> Bool { reader.answered == @case_count }

pub fn Turnout.finishers(self, role: ReaderRole) -> Int {
  @readers.count(it => it.role == role and @has_finished(it))
}

// Returns the roles in which nobody has finished.
pub fn Turnout.missing_roles(self) -> List<ReaderRole> {
  ReaderRole.all.filter(role => @finishers(role) == 0)
}

// Returns those of these readers' ids who haven't answered every case, in the same order.
pub fn Turnout.unfinished(self, awaited: [Text]) -> List<Text> {
  claim every id: Text {
    result.has(id)
      == (awaited.has(id)
        and not any it in @readers { it.reader_id == id and it.answered == @case_count })
  }

  finished = Set.of(@readers.filter(it => @has_finished(it)).map(it => copy it.reader_id))
  awaited.filter(id => not finished.has(id))
}
