// The rules, to search, filter and sort.
import extra/data_table
import extra/data_table { DataTable, FilterOption }
import widgets/relative_time { RelativeTime }
import ../../share/reading { Status }
import ../../src/rulebook { ListedRule }
import ./status_badge { StatusBadge }

pub view RuleTable(rules: List<ListedRule>) {
  live statuses = Status.all.map(status => FilterOption { value: status.name, label: status.label })
  live columns = [
    data_table.column("title", "Rule", cell_class: "wrap", also_shows: ["wording"]),
    data_table.column("status", "Status", options: @statuses, cell_class: "card-top"),
    data_table.column("area", "Area", filter: true),
    data_table.column("analyst", "Analyst", filter: true),
    data_table.column("round", "Round", cell_class: "wide-only"),
    data_table.column("changed_at", "Changed", searchable: false),
  ]
  live table = data_table.table(rules, rule => rule.id, @columns, default_sort: "-changed_at")

  <DataTable table={@table} label="Rules">
    view cell(rule, field) {
      match field {
        "title" => <a class="row-link" href="/rules/{rule.id}">{rule.title}</a>
        "status" => <StatusBadge status={rule.status}/>
        "changed_at" => <RelativeTime at={rule.changed_at} is_past={true}/>
        else => "{@table.cell_text(rule, field)}"
      }
    }
  </DataTable>
}
