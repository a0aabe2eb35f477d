// The list of every question.
import icons { Icon }
import extra/data_table { DataTable }
import ../../src/questions { Weakness }
import ./layout { Shell }
import ./question_forms { NewQuestion }
import ./standing { StatusBadge, status_options }
import ./typeset { AnswerChip, Math }

view QuestionsScreen() at "/questions" in Shell {
  live rows = await Server.questions.list()
  live columns = [
    data_table.column("prompt", "Question", cell_class: "wrap"),
    data_table.column("right_answer", "Right answer", sortable: false),
    data_table.column("topic", "Topic", filter: true),
    data_table.column("wrong_answer_count", "Wrong answers"),
    data_table.column("warning", "Warnings", searchable: false),
    data_table.column("status", "Status", options: status_options()),
  ]
  live table = data_table.table(@rows, row => row.id, @columns, default_sort: "topic")
  var is_adding = false

  <title>"Questions"</title>
  <header>
    <hgroup>
      <h1>"Questions"</h1>
      <p>"Short questions, with the wrong answer that each misunderstanding leads to."</p>
    </hgroup>
    <button class="primary" on.click={@is_adding = true}>
      <Icon name={icons.plus}/>"Add a question"
    </button>
  </header>
  <DataTable table={@table} label="Questions" empty="Nobody has added one yet.">
    view cell(row, field) {
      match field {
        "prompt" => <a class="row-link" href="/questions/{row.id}"><Math text={row.prompt}/></a>
        "right_answer" => <AnswerChip text={row.right_answer} is_right={true}/>
        "warning" => <WarningBadges weakness={row.warning}/>
        "status" => <StatusBadge status={row.status}/>
        else => "{@table.cell_text(row, field)}"
      }
    }
  </DataTable>
  if @is_adding { <NewQuestion on.close={@is_adding = false}/> }
}

view WarningBadges(weakness: Weakness) {
  <span class="badges">
    if weakness is :clash | :both { <span class="badge warning">"Same wrong answer"</span> }
    if weakness is :lucky | :both { <span class="badge warning">"Right by luck"</span> }
  </span>
}
