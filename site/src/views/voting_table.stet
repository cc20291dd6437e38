// A row for each member and a column for each vote. A cell opens its evidence.
import fields
import icons { Icon }
import extra/data_table
import widgets/dialog

import ../meeting/votes { Vote }
import ../navigation
import ../report/wording { ballot_label, explain_ballot, marked_label, uncorrected_text }
import ../workspace
import ./marked_minutes { MarkedWords, ReadAs }
import ./marks { BallotIcon }

data MemberRow { id: Int, name: Text, party: Text }
MemberRow is fields.Fields

data Cell { vote: Int, member: Int }

pub view VotingTable() {
  var opened: Cell? = none
  live members = workspace.found.members
  live rows = List.filled_by(@members.size, id => MemberRow {
    id,
    name: @members[id].name,
    party: @members[id].party,
  })

  live columns = [
    data_table.column("name", "Member", width: 160),
    data_table.column("party", "Party", hidden: navigation.is_phone, width: 160),
  ]
    + workspace.found.votes.map(
      vote => data_table.column(
        "{vote.number}",
        "{vote.number}",
        width: 48,
        cell_class: "ballot-cell",
        has_data: false,
      )
    )
  live table = data_table.table(@rows, row => "{row.id}", @columns, is_paged: false)

  <data_table.Table
    table={@table}
    label="Votes by member"
    cards={false}
    class="pin-first voting-table"
    style.max-height="75vh"
  >
    view cell(row, field) {
      if field.to_int() is some(number) and workspace.found.votes.get(number - 1) is some(vote) {
        is_marked = workspace.found.is_marked(vote, row.id)
        label = "{row.name}, vote {number}: {marked_label(vote.ballot(row.id), is_marked)}"
        <button
          class="ghost icon small"
          aria-label={label}
          data-tip={label}
          on.click={@opened = Cell { vote: number, member: row.id }}
        >
          <BallotIcon ballot={vote.ballot(row.id)} is_marked={is_marked}/>
        </button>
      } else {
        "{@table.cell_text(row, field)}"
      }
    }
  </data_table.Table>
  <small class="muted">"Click a symbol to see the sentences behind it."</small>
  <VoteKey/>
  if @opened is some(cell)
      and workspace.found.votes.get(cell.vote - 1) is some(vote)
      and cell.member < @members.size {
    <Evidence vote={vote} member={cell.member} on.close={@opened = none}/>
  }
}

view VoteKey() {
  <ol class="vote-key" aria-label="What each vote was on">
    for vote in workspace.found.votes key vote.number {
      question = workspace.found.agenda.questions[vote.record.question]
      <li>
        <b>"{workspace.found.agenda.full_name(vote.record.question)}: "</b>
        {question.proposal.title} <ReadAs
          reading={workspace.found.readings[question.sentence - 1]}
        /> " "
        if vote.is_contradicted() {
          <span class="badge danger"><Icon name={icons.flag}/>"Contradiction"</span>
        }
      </li>
    }
  </ol>
}

view Evidence(vote: Vote, member: Int, on.close) {
  cited = vote.citations(member)
  others = workspace.found.corrections_behind(vote, member).filter(number => not cited.has(number))
  uncorrected = workspace.found.uncorrected(vote, member)

  <dialog.Dialog aria-label="Evidence" on.close={on.close()}>
    <div class="stack">
      <hgroup>
        <h2>"{workspace.found.members[member].name}: {ballot_label(vote.ballot(member))}"</h2>
        <p>"Vote {vote.number}, on {workspace.found.agenda.full_name(vote.record.question)}"</p>
      </hgroup>
      if uncorrected is some(other) {
        <p class="alert uncorrected">
          <span>
            <b>"Corrected. "</b>
            "Without corrections, it would have been: {uncorrected_text(other)}."
          </span>
        </p>
      }
      <p>
        if uncorrected is not none { "As corrected: " }
        {explain_ballot(vote, member)}
      </p>
      for number in cited { <Quotation number={number}/> }
      if not others.is_empty() { <p>"These corrections bear on it too."</p> }
      for number in others { <Quotation number={number}/> }
      <footer><button on.click={on.close()}>"Close"</button></footer>
    </div>
  </dialog.Dialog>
}

view Quotation(number: Int) {
  <blockquote class="quoted">
    <small>"§{number} "</small><MarkedWords reading={workspace.found.readings[number - 1]}/>
  </blockquote>
}
