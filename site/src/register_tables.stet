// The four ways to read the register.
import avatar { Avatar }
import locale
import extra/data_table { column }
import ../../src/register { InterestLine, MemberLine, OrganizationLine, TieLine }

pub view MemberTable(lines: List<MemberLine>) {
  live columns = [
    column("name", "Member"),
    column("progress", "Declaration", has_data: false),
    column("last_answer_at", "Last answer"),
    column("ties", "Ties"),
  ]
  live table = data_table.table(lines, line => line.id, @columns)

  <data_table.Table table={@table} label="Members" empty="Nobody is on the board yet.">
    view cell(line, field) {
      match field {
        "name" => <span class="person">
          <Avatar name={line.name}/><a href="/register/{line.id}">{line.name}</a>
        </span>
        "progress" => <Progress line={line}/>
        "last_answer_at" => "{line.last_answer_at.map(at => locale.moment_date(at)) else "None yet"}"
        else => "{@table.cell_text(line, field)}"
      }
    }
  </data_table.Table>
  if @table.page_count > 1 { <data_table.Footer table={@table}/> }
}

view Progress(line: MemberLine) {
  if line.unanswered == 0 {
    <span class="status success">"Complete"</span>
  } else if line.answered == 0 {
    <span class="status danger">"Not started"</span>
  } else {
    <span class="status warning">
      "{line.answered} of {line.answered + line.unanswered} answered"
    </span>
  }
}

pub view OrganizationTable(lines: List<OrganizationLine>) {
  live columns = [
    column("name", "Organization", cell_class: "wrap"),
    column("tied", "Has a tie", cell_class: "wrap", has_data: false),
    column("to_ask", "Still to ask", cell_class: "wrap", has_data: false),
    column("free", "No tie"),
  ]
  live table = data_table.table(lines, line => line.name, @columns)

  <data_table.Table
    table={@table}
    label="Organizations"
    empty="This fills in once there are members and organizations."
  >
    view cell(line, field) {
      match field {
        "name" => <strong>{line.name}</strong>
        "tied" => <Names names={line.tied}/>
        "to_ask" => <Names names={line.to_ask}/>
        else => "{line.free}"
      }
    }
  </data_table.Table>
  if @table.page_count > 1 { <data_table.Footer table={@table}/> }
}

view Names(names: List<Text>) {
  if names.is_empty() { <span class="muted">"Nobody"</span> } else { {names.join(", ")} }
}

pub view TieTable(lines: List<TieLine>) {
  live columns = [
    column("member", "Member", filter: true),
    column("organization", "Organization", filter: true, cell_class: "wrap"),
    column("kind", "Tie"),
    column("details", "Details", sortable: false, cell_class: "wrap"),
    column("given_at", "Declared"),
  ]
  live table = data_table.table(lines, line => line.id, @columns)

  <data_table.DataTable table={@table} label="Ties" empty="Nobody has declared a tie.">
    view cell(line, field) {
      if field == "given_at" {
        {locale.moment_date(line.given_at)}
        if line.is_due { " " <span class="badge warning">"To renew"</span> }
      } else {
        {@table.cell_text(line, field)}
      }
    }
  </data_table.DataTable>
}

pub view InterestTable(lines: List<InterestLine>) {
  live columns = [
    column("member", "Member", filter: true),
    column("meeting", "Meeting", cell_class: "wrap"),
    column("day", "Day"),
    column("item", "Item", cell_class: "wrap"),
    column("reason", "Reason", sortable: false, cell_class: "wrap"),
    column("declared_at", "Declared on"),
    column("status", "Status", filter: true),
  ]
  live table = data_table.table(lines, line => line.id, @columns)

  <data_table.DataTable
    table={@table}
    label="Personal interests"
    empty="Nobody has declared a personal interest."
  >
    view cell(line, field) {
      match field {
        "day" => "{locale.date(line.day)}"
        "declared_at" => "{locale.moment_date(line.declared_at)}"
        else => "{@table.cell_text(line, field)}"
      }
    }
  </data_table.DataTable>
}
