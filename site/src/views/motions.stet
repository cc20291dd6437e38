// Each motion with its amendments, and how the chamber voted on them.
import ../counting/ballots { Ballot }
import ../counting/evidence { Choice }
import ../meeting/votes { Vote }
import ../report/seating { arrange_seats }
import ../report/wording { ballot_label, marked_label, reasoning, result_text, tally_text }
import ../workspace
import ./marked_minutes { ReadAs }
import ./marks { BallotIcon, BallotShape, Citation, FlagLine }

const ballot_order: List<Ballot> = Choice.all.flat_map(choice => [
  Ballot.recorded(choice),
  Ballot.deduced(choice),
]) + [Ballot.unknown, Ballot.absent]

live seating = arrange_seats(workspace.found.members.size)

pub view Motions() {
  questions = workspace.found.agenda.questions

  for id, question in questions key id {
    if question.parent is not none { continue }
    <article class="motion">
      <Heading id={id}/>
      for child, other in questions key child {
        if other.root != id or child == id { continue }
        <section class="amendment"><Heading id={child}/><Decision id={child}/></section>
      }
      if questions.any(other => other.parent == id) {
        <p class="main-question">"{question.name()} itself"</p>
      }
      <Decision id={id}/>
    </article>
  }
}

view Heading(id: Int) {
  question = workspace.found.agenda.questions.get(id) else return

  <hgroup>
    <p>
      <b>{workspace.found.agenda.full_name(id)}</b>
      if question.proposal.mover is some(mover) {
        " · moved by {workspace.found.members[mover].name}"
      }
      " " <Citation sentence={question.sentence}/>
    </p>
    <h3>{question.proposal.title}</h3>
    <CorrectionLine sentence={question.sentence}/>
  </hgroup>
}

view CorrectionLine(sentence: Int) {
  reading = workspace.found.readings.get(sentence - 1) else return

  if reading.correction is not none { <p><ReadAs reading={reading}/></p> }
}

view Decision(id: Int) {
  if workspace.found.vote_on(id) is some(vote) {
    <div class="vote" id="vote-{vote.number}">
      <Chamber vote={vote}/>
      <div class="findings">
        <p class="tally">
          <b>"{result_text(vote)}: "</b> "{tally_text(vote)} " <Citation sentence={vote.sentence}/>
        </p>
        if vote.sentence != workspace.found.agenda.questions[id].sentence {
          <CorrectionLine sentence={vote.sentence}/>
        }
        <Names vote={vote}/>
        <p class="reasoning muted">{reasoning(vote)}</p>
      </div>
    </div>
    for i, flag in vote.flags key i { <FlagLine flag={flag}/> }
  } else if workspace.found.withdrawn.has(id) {
    <p class="muted">"Withdrawn or put off, with no vote."</p>
  } else {
    <p class="muted">"No result was found."</p>
  }
}

view Chamber(vote: Vote) {
  <svg
    class="chamber"
    viewBox="-117 -117 234 134"
    role="img"
    aria-label="The seats in vote {vote.number}"
  >
    for member, spot in @seating.spots key member {
      ballot = vote.reckoning.ballots.get(member) else continue
      is_marked = workspace.found.is_marked(vote, member)
      <g
        transform="translate({spot.x} {spot.y}) scale({@seating.seat_radius / 10.0})"
        data-tip="{workspace.found.members[member].name}: {marked_label(ballot, is_marked)}"
      >
        <BallotShape ballot={ballot} is_marked={is_marked}/>
      </g>
    }
    <text y="5" text-anchor="middle">"Vote {vote.number}"</text>
  </svg>
}

view Names(vote: Vote) {
  <dl class="names">
    for i, ballot in ballot_order key i {
      members = workspace.found.members_with(vote, ballot)
      if members.is_empty() { continue }
      <dt><BallotIcon ballot={ballot}/> "{ballot_label(ballot)} ({members.size})"</dt>
      <dd>
        for at, member in members key at {
          if at > 0 { ", " }
          <span>
            {workspace.found.members[member].name}
            if workspace.found.is_marked(vote, member) {
              " " <small class="badge">"corrected"</small>
            }
          </span>
        }
      </dd>
    }
  </dl>
}
