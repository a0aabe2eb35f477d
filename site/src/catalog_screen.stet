// The list of every misunderstanding.
import icons { Icon }
import extra/data_table { DataTable }
import ../../src/misunderstandings
import ./layout { Shell }
import ./misunderstanding_forms { NewMisunderstanding }
import ./standing { StatusBadge, status_options }

view CatalogScreen() at "/misunderstandings" in Shell {
  live rows = await Server.misunderstandings.list()
  live columns = [
    data_table.column("name", "Misunderstanding", cell_class: "wrap", also_shows: ["method"]),
    data_table.column("topic", "Topic", filter: true),
    data_table.column("status", "Status", options: status_options()),
  ]
  live table = data_table.table(@rows, row => row.id, @columns, default_sort: "topic,name")
  var is_adding = false

  <title>"Misunderstandings"</title>
  <header>
    <hgroup>
      <h1>"Misunderstandings"</h1>
      <p>"The faulty methods that this department has met, and how to help with each."</p>
    </hgroup>
    <button class="primary" on.click={@is_adding = true}>
      <Icon name={icons.plus}/>"Add a misunderstanding"
    </button>
  </header>
  <DataTable table={@table} label="Misunderstandings" empty="Nobody has added one yet.">
    view cell(row, field) {
      match field {
        "name" => <div class="titled">
          <a class="row-link" href="/misunderstandings/{row.id}">{row.name}</a>
          <small>{row.method}</small>
        </div>
        "status" => <StatusBadge status={row.status}/>
        else => "{@table.cell_text(row, field)}"
      }
    }
  </DataTable>
  if @is_adding { <NewMisunderstanding on.close={@is_adding = false}/> }
}
