// What the volunteer should look at, and how it's put to them.
import ../counting/ballots { Conflict }
import ../counting/evidence { Choice, Presence }
import ../reading/pieces { Score }
import ../text/roster { Member }

// A contradiction or something unclear stops any deduction that depends on it. A note doesn't.
pub table Severity | label: Str {
  contradiction    | "Contradiction"
  unclear          | "Unclear"
  note             | "Note"
}

pub table Problem                          | severity: Severity {
  conflict(Conflict)                       | :contradiction
  short_list(choice: Choice, named: Int, counted: Int) | :contradiction
  two_tallies                              | :contradiction
  passed_without_majority                  | :contradiction
  headcount(presence: Presence, stated: Int, tracked: Int) | :contradiction
  unknown_name(Text)                       | :unclear
  shared_name(List<Int>)                   | :unclear
  unclear_attendance                       | :unclear
  unclear_voters                           | :unclear
  no_room_for(Choice)                      | :unclear
  unclear_timing                           | :unclear
  unclear_order(Score)                     | :unclear
  partial_list(choice: Choice, named: Int, counted: Int) | :note
  unconfirmed(member: Int)                 | :note
  only_by_party(member: Int)               | :note
  passed_over(member: Int, choice: Choice) | :note
  no_motion                                | :note
  no_result                                | :note
  lifted(Problem)                          | :note
  removed_vote                             | :note
}

pub data Flag { problem: Problem, sentence: Int }

pub fn Flag.message(self, members: [Member]) -> Text {
  match @problem {
    :conflict(conflict) => conflict_message(conflict, members)
    :short_list(choice, named, counted) => "The tally has {counted} {choice.phrase}, but the list has {named.with_noun("name", "names")}."
    :two_tallies => "The minutes give this vote two tallies that disagree. The first is shown."
    :passed_without_majority =>
      "The minutes say that this passed, but the tally has no majority in favor."
    :headcount(presence, stated, tracked) =>
      "The minutes count {stated} {presence.name}, but by name there are {tracked}."
    :unknown_name(name) => "“{name}” isn’t on the roster."
    :shared_name(sharers) =>
      "This name could mean {sharers.map(member => members[member].name).join(" or ")}."
    :unclear_attendance => "Someone may have come or gone, but it isn’t clear who, or when."
    :unclear_voters => "It isn’t clear whose vote this describes."
    :no_room_for(choice) =>
      "This has someone {choice.phrase}, but the rest of the record leaves no room for that."
    :unclear_timing => "It isn’t clear whether this arrival or departure came before the vote."
    :unclear_order(score) =>
      "It isn’t clear which side had {score.first} votes and which had {score.second}."
    :partial_list(choice, named, counted) =>
      "The minutes name only {named} of the {counted} {choice.phrase}."
    :unconfirmed(member) => "Because of sentence {@sentence}, {members[member].name} isn’t known to have been in the room, and gets no vote from “unanimously”."
    :only_by_party(member) => "{members[member].name} isn’t known to have been in the room, and has this vote only through their party."
    :passed_over(member, _) => "Because of sentence {@sentence}, {members[member].name} isn’t known to have been in the room, and doesn’t get their party’s vote."
    :no_motion => "There’s no undecided motion for this amendment to belong to."
    :no_result => "No result was found for this question."
    :lifted(problem) => "Without corrections, this would be a contradiction. {Flag { ..self, problem: copy problem }.message(members)}"
    :removed_vote => "Without corrections, sentence {@sentence} would have been a vote."
  }
}

fn conflict_message(conflict: Conflict, members: [Member]) -> Text {
  match conflict {
    :named_while_absent(member) =>
      "{members[member].name} is named as voting while recorded as absent."
    :named_twice(member) => "{members[member].name} is given two different votes."
    :too_many_named(choice, named, counted) =>
      "The tally has {counted} {choice.phrase}, but the minutes name {named}."
    :too_few_members(votes, open) => "The tally leaves {votes.with_noun("vote", "votes")} without a name, but only {open.with_noun("other member", "other members")} could have voted."
  }
}
