// Each motion with its amendments, and how the chamber voted on them.
import ../counting/ballots { Ballot }
import ../counting/evidence { Choice }
import ../meeting/votes { Vote }
import ../report/seating { arrange_seats }
import ../report/wording { ballot_label, reasoning, result_text, tally_text }
import ../workspace
import ./marks { BallotIcon, BallotShape, Citation, FlagLine }

const ballot_order: List<Ballot> = Choice.all.flat_map(choice => [
  Ballot.recorded(choice),
  Ballot.deduced(choice),
]) + [Ballot.unknown, Ballot.absent]

live seating = arrange_seats(workspace.found.members.size)

pub view Motions() {
  questions = workspace.found.agenda.questions

  for id, question in questions key id {
    if question.parent is not none { continue }
    <article class="motion">
      <Heading id={id}/>
      for child, other in questions key child {
        if other.root != id or child == id { continue }
        <section class="amendment"><Heading id={child}/><Decision id={child}/></section>
      }
      if questions.any(other => other.parent == id) {
        <p class="main-question">"{question.name()} itself"</p>
      }
      <Decision id={id}/>
    </article>
  }
}

view Heading(id: Int) {
  question = workspace.found.agenda.questions.get(id) else return

  <hgroup>
    <p>
      <b>{workspace.found.agenda.full_name(id)}</b>
      if question.proposal.mover is some(mover) {
        " · moved by {workspace.found.members[mover].name}"
      }
      " " <Citation sentence={question.sentence}/>
    </p>
    <h3>{question.proposal.title}</h3>
  </hgroup>
}

view Decision(id: Int) {
  if workspace.found.vote_on(id) is some(vote) {
    <div class="vote" id="vote-{vote.number}">
      <Chamber vote={vote}/>
      <div class="findings">
        <p class="tally">
          <b>"{result_text(vote)}: "</b> "{tally_text(vote)} " <Citation sentence={vote.sentence}/>
        </p>
        <Names vote={vote}/>
        <p class="reasoning muted">{reasoning(vote)}</p>
      </div>
    </div>
    for i, flag in vote.flags key i { <FlagLine flag={flag}/> }
  } else if workspace.found.withdrawn.has(id) {
    <p class="muted">"Withdrawn or put off, with no vote."</p>
  } else {
    <p class="muted">"No result was found."</p>
  }
}

view Chamber(vote: Vote) {
  <svg
    class="chamber"
    viewBox="-117 -117 234 134"
    role="img"
    aria-label="The seats in vote {vote.number}"
  >
    for member, spot in @seating.spots key member {
      ballot = vote.reckoning.ballots.get(member) else continue
      <g
        transform="translate({spot.x} {spot.y}) scale({@seating.seat_radius / 10.0})"
        data-tip="{workspace.found.members[member].name}: {ballot_label(ballot)}"
      >
        <BallotShape ballot={ballot}/>
      </g>
    }
    <text y="5" text-anchor="middle">"Vote {vote.number}"</text>
  </svg>
}

view Names(vote: Vote) {
  <dl class="names">
    for i, ballot in ballot_order key i {
      names = workspace.found.names_with(vote, ballot)
      if names.is_empty() { continue }
      <dt><BallotIcon ballot={ballot}/> "{ballot_label(ballot)} ({names.size})"</dt>
      <dd>
        for at, name in names key at {
          if at > 0 { ", " } <span>{name}</span>
        }
      </dd>
    }
  </dl>
}
