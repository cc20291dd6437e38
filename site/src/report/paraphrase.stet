// Says in plain words what a sentence was taken to mean.
import ../reading/pieces { Who }
import ../reading/statements { Statement, VoteFact }
import ../text/roster { Member }

pub fn paraphrase(statement: Statement, members: [Member]) -> Text {
  match statement {
    :attendance(:others_present, _) => "Present: all the other members"
    :attendance(change, people) => "{change.label}: {list_people(people, members)}"
    :headcount(presence, count) => "Number {presence.name}: {count}"
    :adjourned => "The meeting ends"
    :proposed(proposal) => "{proposal.kind.label}: {proposal.title}"
    :taken_up(proposal) => "Taken up: {proposal.title}"
    :put_aside => "Referred or put aside, and still undecided"
    :committee_vote(_) => "A committee’s vote, which isn’t the council’s"
    :remark => "Only said in debate, so it’s no vote or result"
    :hearsay(choice, people) => "Only spoken of as {choice.phrase}: {list_people(people, members)}"
    :other_votes(choice, people) =>
      "In other votes, {choice.phrase}: {list_people(people, members)}"
    :vote(fact) => paraphrase_fact(fact, members)
  }
}

fn paraphrase_fact(fact: VoteFact, members: [Member]) -> Text {
  match fact {
    :outcome(outcome) => "Result: {outcome.label}"
    :score(score) =>
      "Tally: {score.first} to {score.second}{score.third.map(third => " to {third}") else ""}"
    :counted(choice, count) => "Tally: {count} {choice.phrase}"
    :unanimous => "Tally: unanimous"
    :dissent(if_passed) => "{paraphrase_fact(if_passed, members)}, unless the question failed"
    :consent => "No vote was counted"
    :named(_, subject) if subject.footing == :unclear =>
      "Unclear vote: {list_people(subject.people, members)}"
    :named(choice, subject) => "Named as {choice.phrase}: {list_people(subject.people, members)}"
  }
}

fn list_people(people: [Who], members: [Member]) -> Text {
  people.map(who => name_of(who, members)).join(", ")
}

fn name_of(who: Who, members: [Member]) -> Text {
  match who {
    :member(member) => members[member].name
    :one_of(sharers) => sharers.map(member => members[member].name).join(" or ")
    :party(party) => "the members of {party.name}"
    :stranger(name) => "{name} (not on the roster)"
    :someone => "someone unnamed"
    :everyone => "all members"
    :outsider => "someone who isn’t a member"
  }
}
