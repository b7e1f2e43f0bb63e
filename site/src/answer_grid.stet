// A closed round at a glance: a row for each reader, and a column for each case.
import fields
import extra/data_table
import ../../share/questions { Case }
import ../../share/reading { Choice }
import ../../src/results { CaseResult }
import ../../src/rule_page { Reader }
import ./lettering { choice_text, letter }

data GridRow { id: Text, name: Text, role: Text }

GridRow is fields.Fields

const intended_id = "intended"

pub view AnswerGrid(cases: List<Case>, results: List<CaseResult>, readers: List<Reader>) {
  live rows = [GridRow { id: intended_id, name: "Intended", role: "" }]
    + readers.map(it => GridRow { id: it.id, name: it.name, role: it.role.title })
  live columns = [data_table.column("name", "Case", sortable: false, also_shows: ["role"])]
    + List.filled_by(cases.size, i => data_table.column("{i}", "{i + 1}", has_data: false))
  live table =
    data_table.table(@rows, row => row.id, @columns, data_table.Query { page_size: @rows.size })

  <data_table.Table
    table={@table}
    label="Who chose what"
    class="answer-grid pin-first"
    cards={false}
  >
    view cell(row, field) {
      if field.to_int() is some(i) {
        <GridCell row_id={row.id} number={i + 1} case={cases[i]} result={results[i]}/>
      } else if row.id == intended_id {
        <b>{row.name}</b>
      } else {
        <div class="name">"{row.name} "<small class="muted">{row.role}</small></div>
      }
    }
  </data_table.Table>
}

view GridCell(row_id: Text, number: Int, case: Case, result: CaseResult) {
  live intended = Choice.outcome(result.intent.outcome)
  live chosen: Choice? = if row_id == intended_id {
    @intended
  } else {
    result.responses.first_where(it => it.reader_id == row_id)?.choice
  }

  if @chosen is some(choice) {
    <a
      class="letter"
      class.model={row_id == intended_id}
      class.differs={choice != @intended}
      href="#case-{number}"
      data-tip={choice_text(case, choice)}
    >
      {letter(choice)}
    </a>
  } else {
    <span class="letter blank" data-tip="No answer">"–"</span>
  }
}
