// A preview of the export, and the buttons that save it.
import browser
import icons { Icon }
import extra/data_table { DataTable, column }

import ../report/rows { rows_of, to_csv, to_json }
import ../workspace
import ./marked_minutes { ReadAs }
import ./marks { Citation }

pub view Download() {
  live all_rows = rows_of(workspace.found)
  live columns = [
    column("member", "Member"),
    column("question", "Question", filter: true),
    column("vote", "Vote", filter: true),
    column("basis", "Basis", filter: true),
    column("sentence", "Sentence", cell_class: "wrap"),
    column("uncorrected", "Uncorrected", filter: true),
  ].filter(one => one.field != "uncorrected" or not workspace.inputs.corrections.is_empty())
  live table = data_table.table(@all_rows, row => "{row.vote_number} {row.member}", @columns)

  <div class="row">
    <button
      class="primary"
      disabled={@all_rows.is_empty()}
      on.click={Files.download(File([to_csv(@all_rows)], "votes.csv"))}
    >
      <Icon name={icons.download}/>"Download CSV"
    </button>
    <button
      disabled={@all_rows.is_empty()}
      on.click={Files.download(File([to_json(@all_rows)], "votes.json"))}
    >
      "Download JSON"
    </button>
  </div>
  <p class="muted">
    "Each file has all {@all_rows.size.with_noun("row", "rows")}, whatever is filtered below, along with the tallies, the flags, any corrections and the supporting sentences’ numbers."
  </p>
  <DataTable table={@table} label="Exported votes" empty="There are no votes to export.">
    view cell(row, field) {
      if field == "sentence" { <Citation sentence={row.sentence_number}/> " " }
      "{@table.cell_text(row, field)}"
      if field == "sentence"
          and workspace.found.readings.get(row.sentence_number - 1) is some(reading) {
        <ReadAs reading={reading}/>
      }
    }
  </DataTable>
}
