// Where a round stands, as the list of rules and a rule's tabs show it.
import ../../share/reading { Status }

pub view StatusBadge(status: Status) { <span class="badge {status.tone}">{status.label}</span> }
