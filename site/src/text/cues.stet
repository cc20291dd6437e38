// A cue is something that a phrase can mean. These are the cues, with the phrases they start with.
import json { Json }

pub table Topic | label: Str {
  attendance    | "Who is in the room"
  business      | "Motions and amendments"
  outcome       | "Results"
  voting        | "How members voted"
  other         | "People, and what to pass over"
}

pub table Cue  | topic: Topic | label: Str {
  present      | :attendance  | "Present"
  absent       | :attendance  | "Absent"
  arrived      | :attendance  | "Arrived"
  left         | :attendance  | "Left"
  chair        | :attendance  | "Chairs, and may vote"
  silent_chair | :attendance  | "Chairs without voting"
  adjourned    | :attendance  | "The meeting ends"
  motion       | :business    | "A motion"
  amendment    | :business    | "An amendment"
  procedure    | :business    | "A procedural motion"
  moved        | :business    | "Moved"
  passed       | :outcome     | "Passed"
  failed       | :outcome     | "Failed"
  withdrawn    | :outcome     | "Withdrawn or put off"
  unanimous    | :outcome     | "Everyone in the room voted alike"
  consent      | :outcome     | "No vote was counted"
  yes          | :voting      | "Voted yes"
  no           | :voting      | "Voted no"
  abstain      | :voting      | "Abstained"
  no_vote      | :voting      | "Did not vote"
  title        | :other       | "A member's title"
  official     | :other       | "The title of someone who isn't a member"
  speech       | :other       | "What follows is only talk"
  ignored      | :other       | "Means nothing"
}

pub Cue is Json

pub fn usual_phrases(cue: Cue) -> List<Text> {
  usual_list(cue).replace("\n", " ").split_text(", ").map(phrase => "{phrase}")
}

fn usual_list(cue: Cue) -> Str {
  match cue {
    :present => "present, in attendance, attended, attendees, answered the roll"
    :absent => """
      absent, not present, on leave, excused, apologies, did not attend, out of the room,
      left before the vote, no longer present, absence of
      """
    :arrived => """
      arrived, returned, entered the chamber, entered the room, joined the meeting,
      rejoined the meeting, returned to the chamber, returned to the meeting, returned to the room,
      took her seat, took his seat, took their seats
      """
    :left => """
      left, departed, left the chamber, left the meeting, left the room, walked out,
      stepped out, withdrew from the chamber
      """
    :chair => "presided, presiding, took the chair, resumed the chair, in the chair"
    :silent_chair =>
      "presided without a vote, took the chair without a vote, resumed the chair without a vote"
    :adjourned => "meeting adjourned, meeting was adjourned, council adjourned, meeting closed"
    :motion => "motion, main motion, proposal, item, bill, as amended"
    :amendment => "amendment, amend, be amended"
    :procedure => """
      to postpone, to table, to refer, to defer, to adjourn, to recess, to close debate,
      be postponed, be tabled, be referred
      """
    :moved => "moved, proposed, introduced, offered, submitted"
    :passed => """
      passed, carried, adopted, approved, agreed to, agreed to adopt, agreed to approve,
      agreed to pass
      """
    :failed => """
      failed, rejected, defeated, lost, voted down, did not pass, did not carry, not passed,
      not carried, not adopted, not approved, agreed to reject
      """
    :withdrawn => "withdrawn, withdrew, postponed, deferred, shelved"
    :unanimous => "unanimously, unanimous"
    :consent =>
      "without objection, no objection, no objections, voice vote, by consensus, unanimous consent"
    :yes => "in favor, in favour, in support, for, aye, ayes, yes, yeas"
    :no => "against, opposed, opposing, dissented, dissenting, in opposition, no, noes, nay, nays"
    :abstain => "abstained, abstaining, abstain, abstention, abstentions"
    :no_vote => "did not vote, not voting, cast no vote, recused, recused herself, recused himself"
    :title => """
      Councilor, Councilors, Councillor, Councillors, Council Member, Council Members, Member,
      Members, Representative, Representatives, Speaker, Deputy Speaker, Chair, Chairperson,
      Mr., Mrs., Ms.
      """
    :official =>
      "Mayor, Magistrate, Secretary, Secretary-General, Director, Commissioner, Chief, Clerk"
    :speech => "said, argued, asked, noted, recalled, warned, explained, replied, complained, urged"
    :ignored =>
      "left the chair, arrived at a compromise, member of the public, members of the public"
  }
}
