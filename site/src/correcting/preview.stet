// Works out what a correction would do, before it's saved.
import ../meeting/meeting { Meeting, reconstruct }
import ../meeting/record { LosingOrder }
import ../reading/reading { Reading }
import ../text/corrections { Anchor, Correction, with_correction }
import ../text/phrases { Phrasebook }
import ./comparison { Counterpart, pair_votes }
import ./rereading { reread }

// These are counted against the meeting as it's shown now, with the other corrections.
pub data Preview { reading: Reading, changed_ballots: Int, removed_votes: Int }

// Fails with a Refusal, or with Lost if the minutes don't have the sentence.
pub fn preview(
  draft: Correction,
  saved: [Correction],
  shown: Meeting,
  uncorrected: Meeting,
  phrasebook: Phrasebook,
  order: LosingOrder,
) -> Preview {
  number = draft.anchor.locate(uncorrected.sentences()) catch lost {
    // The words can still be tried against the sentence as it was.
    alone = reconstruct(draft.anchor.text, uncorrected.members, phrasebook, order)
    trial = Correction { ..draft, anchor: Anchor { ..draft.anchor, earlier: 0, copies: 1 } }
    if reread(alone, [trial], phrasebook, order).refusals.get(1) is some(refusal) { fail refusal }
    fail lost
  }

  tried = reread(uncorrected, with_correction(saved, draft), phrasebook, order)
  if tried.refusals.get(number) is some(refusal) { fail refusal }

  partners = pair_votes(tried, shown)
  var changed_ballots = 0
  for at, vote in tried.votes {
    counterpart = Counterpart { vote: partners[at].map(place => shown.votes[place]) }
    for member in 0..tried.members.size {
      if counterpart.difference(vote, member) is not none { changed_ballots += 1 }
    }
  }

  removed_votes = shown.votes.size - partners.count(partner => partner is not none)
  Preview { reading: tried.readings[number - 1], changed_ballots, removed_votes }
}

pub fn Preview.effect(self) -> Text {
  ballots = "{@changed_ballots.with_noun("ballot", "ballots")} would change"
  if @removed_votes == 0 { return "{ballots}." }
  "{ballots}, and {@removed_votes.with_noun("vote", "votes")} would be removed."
}
