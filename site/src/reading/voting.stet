// Reads what a clause says about a vote: its result, its tally and the members who are named.
import ../counting/evidence { Choice }
import ./business { procedure_decided }
import ./companions { is_about_a_group, with_companions }
import ./counts { count_before, is_about_some, votes_after }
import ./occasions { is_decided_on_another_day, is_of_another_day }
import ./papers { paper_decided }
import ./pieces { Clause, Piece }
import ./statements { Finding, Outcome, VoteFact }
import ./subjects { Subject, colon_after, find_subject, has_other_object }
import ./words { is_article, is_helping_word, is_preposition }

pub fn read_voting(clause: Clause) -> List<Finding> {
  if is_decided_on_another_day(clause) { return [] }

  var findings = List<Finding>()
  for at in 0..clause.pieces.size {
    for fact in tally_facts(clause, at) { findings.push(Finding { statement: :vote(fact), at }) }
  }

  has_tally = not findings.is_empty()
  for at in 0..clause.pieces.size {
    if outcome_at(clause, at, has_tally) is some(fact) {
      findings.push(Finding { statement: :vote(fact), at })
    }
  }

  findings
}

// "Wu opposed the motion" may only be debate, but "Wu voted against it" and "Noes: Wu" can't be.
pub fn is_surely_a_vote(clause: Clause, findings: [Finding]) -> Bool {
  if findings.count(finding => finding.statement is :vote(:counted(_, _))) > 1 { return true }
  findings.any(finding => match finding.statement {
    :vote(:named(:yes | :no, _) | :counted(:yes | :no, _)) => is_worded_as_vote(clause, finding.at)
    :vote(_) => true
    else => false
  })
}

// The word is told by its spelling, since a volunteer's saved phrases have it among those for No.
pub fn mark_dissents(clause: Clause, edit findings: List<Finding>) {
  for edit finding in findings {
    piece = clause.at(finding.at)
    if piece.choice() == :no
        and piece.key.contains("dissent")
        and finding.statement is :vote(fact) {
      finding.statement = :vote(:dissent(fact))
    }
  }
}

fn is_worded_as_vote(clause: Clause, at: Int) -> Bool {
  clause.at(at - 1).is_vote_word()
    or colon_after(clause, at) is not none
    or clause.at(at).key is "ayes" | "noes" | "yeas" | "nays" | "yes" | "no"
}

fn tally_facts(clause: Clause, at: Int) -> List<VoteFact> {
  if clause.at(at).choice() is some(choice) { return choice_facts(clause, at, choice) }
  match clause.at(at).kind {
    :score(score) if is_about_a_decision(clause) and stands_as_tally(clause, at) => [:score(score)]
    :cue(:unanimous) if is_about_a_decision(clause) and is_how_all_voted(clause, at) => [:unanimous]
    :cue(:consent) if is_about_a_decision(clause) => [:consent]
    else => []
  }
}

fn is_about_a_decision(clause: Clause) -> Bool {
  procedure_decided(clause) is not none
    or clause.pieces.any(
      piece => piece.is_outcome() or piece.is_vote_word() or piece.key is "tally" | "result"
    )
}

fn is_qualified(clause: Clause, at: Int) -> Bool {
  clause.at(at - 1).key is "not" | "never" | "almost" | "nearly" | "be" | "the"
}

// Finds "almost unanimously", "for lack of a unanimous vote" and "did not pass unanimously".
fn is_less_than_unanimous(clause: Clause, at: Int) -> Bool {
  lead = clause.at(clause.skip(at, -1, piece => piece.key is "a" | "an"))
  is_hedged = is_qualified(clause, at)
    or lead.key is "near" | "quite" | "virtually" | "practically" | "of" | "for" | "without"
    or ["requir", "need", "lack"].any(stem => lead.key.starts_with(stem))
  is_denied_result = any earlier in 0..at {
    clause.at(earlier).cue() == :failed
      and (clause.at(earlier).key.contains("not ") or clause.at(earlier + 1).key == "to")
  }

  is_hedged or is_denied_result
}

// Whether this says outright that something was unanimous, even if that's no tally, as in "won the
// unanimous backing of the council".
pub fn says_unanimous(clause: Clause, at: Int) -> Bool {
  start = if clause.at(at - 1).key == "the" { at - 1 } else { at }
  clause.at(at).cue() == :unanimous and not is_less_than_unanimous(clause, start)
}

// Rules out those that are less, and "voted unanimously to hear the Mayor".
fn is_how_all_voted(clause: Clause, at: Int) -> Bool {
  lead = clause.at(clause.skip(at, -1, piece => piece.key is "a" | "an"))
  link = clause.skip(at, 1, piece => piece.key is "voted" | "agreed")
  is_for_other_end = (link > at + 1 or lead.key is "voted" | "agreed")
    and clause.at(link).key == "to"
    and decision_named(clause.at(link + 1)) is none
  not (is_less_than_unanimous(clause, at) or is_for_other_end)
}

// Tells "passed 9 to 2" from "open from 9 to 5" and "for 2-3 years".
fn stands_as_tally(clause: Clause, at: Int) -> Bool {
  if is_after_label(clause, at) { return false }

  (previous, next) = (clause.at(at - 1), clause.at(at + 1))
  opens = previous.kind is :mark | :cue(:unanimous)
    or previous.is_outcome()
    or previous.is_vote_word()
    or previous.key is "by" | "a" | "an" | "was" | "it"
    or (previous.key == "with" and clause.at(at).key.contains("against"))
    or (previous.key == "of" and clause.at(at - 2).key is "vote" | "margin" | "majority" | "tally")
    or (previous.is_question() and clause.pieces[..at].any(piece => piece.is_outcome()))
    or is_after_object(clause, at)
  closes = next.kind != :word
    or next.key is "vote" | "votes" | "majority" | "margin" | "with" | "and" | "on" | "in" | "by"
      | "to" | "after" | "before" | "at"
  opens and closes
}

const labels: List<Text> = [
  "article", "articles", "art", "section", "sections", "sec", "clause", "paragraph", "chapter",
  "page", "pages", "number", "grades", "ages", "aged", "§", "#",
]

// "Resolution 3-2" is a name, but "the resolution 3-2" has a tally.
const numbered_things: List<Text> = [
  "resolution", "ordinance", "bylaw", "rule", "part", "annex", "appendix", "schedule", "table",
  "form", "case", "route", "line", "lot", "zone", "phase",
]

// Finds "Article 3-2", "Art. 3-2" and "Route 5-0".
fn is_after_label(clause: Clause, at: Int) -> Bool {
  place = clause.skip(at, -1, piece => piece.key == ".")
  label = clause.at(place)
  word = label.last_word()
  labels.has(word)
    or (numbered_things.has(word) and (label.kind != :word or clause.at(place - 1).is_outcome()))
}

// Finds "approved the budget 3-2". A name with no article, or a word after "for", is likelier to be
// what the figures number.
fn is_after_object(clause: Clause, at: Int) -> Bool {
  if not clause.pieces[..at].any(piece => piece.is_outcome()) { return false }

  previous = clause.at(at - 1)
  if previous.count() is not none {
    return clause.at(at - 2).is_question() or is_after_label(clause, at - 1)
  }

  lead = clause.skip(
    at,
    -1,
    piece => piece.kind is :word | :proper | :count(_)
      and not (is_article(piece) or is_preposition(piece) or piece.key is "s" | "no ."),
  )
  is_noun_phrase = is_article(clause.at(lead))
    or clause.at(lead).key == "s"
    or (clause.at(lead).is_outcome() and previous.kind == :word)
  lead < at - 1 and is_noun_phrase and clause.at(at + 1).kind != :proper
}

fn choice_facts(clause: Clause, at: Int, choice: Choice) -> List<VoteFact> {
  previous = clause.at(at - 1)
  if previous.key is "spoke" | "speaking" | "called" or previous.kind is :score(_) { return [] }
  if clause.at(at).key == "for" and previous.cue() is some(:present | :absent) { return [] }

  count = if counts_follow(clause) { votes_after(clause, at) } else { count_before(clause, at) }
  is_among_counts = count is not none and clause.at(at + 1).count() is not none
  may_be_debate = choice is :yes | :no and not previous.is_vote_word() and not is_among_counts
  if may_be_debate and has_other_object(clause, at) { return [] }

  var facts = List<VoteFact>()
  if count is some(number) { facts.push(:counted(choice, number)) }
  found = find_subject(clause, at)
  if found is some(subject) and (count is none or subject.people != [:someone]) {
    var whole = with_companions(clause, at, subject)
    if is_of_another_day(clause, at)
        or denies_a_side(clause, at)
        or clause.at(at).voice == :either {
      whole.footing = :unclear
    }

    facts.push(:named(choice, whole))
  }

  // "Against" has other uses, but an abstention is somebody's unless it's denied.
  is_about_unnamed = is_about_a_group(clause, at, found)
    or is_about_some(clause, at)
    or (facts.is_empty() and choice is :abstain | :no_vote and colon_after(clause, at) is none)
  if is_about_unnamed and count is none and not is_denied(clause, at) {
    facts.push(:named(choice, Subject { people: [:someone], footing: :clear }))
  }

  facts
}

// "Did not vote against it" leaves open what the member did. "Did not vote for lack of time"
// doesn't.
fn denies_a_side(clause: Clause, at: Int) -> Bool {
  next = clause.at(at + 1)
  names_a_side = (next.choice() is some(:yes | :no) and not has_other_object(clause, at + 1))
    or (next.key == "to" and decision_named(clause.at(at + 2)) is not none)
  clause.at(at).choice() == :no_vote and names_a_side
}

// Finds "did not abstain", "without any abstention" and "a call for abstentions".
pub fn is_denied(clause: Clause, at: Int) -> Bool {
  start = clause.skip(
    at,
    -1,
    piece => piece.key is not "," | "and" | "but" and not piece.is_outcome(),
  ) + 1
  clause.at(at - 1).key == "for"
    or clause.pieces[start..at].any(
      piece => piece.count() == 0
        or piece.cue() == :consent
        or piece.key is "not" | "no" | "never" | "without" | "neither" | "nor" | "any"
    )
}

// "Ayes 9 noes 2" and "9 ayes 2 noes" can only be told apart by how they begin.
fn counts_follow(clause: Clause) -> Bool {
  for at, piece in clause.pieces {
    if piece.choice() is none { continue }
    if count_before(clause, at) is not none { return false }
    if votes_after(clause, at) is not none { return true }
  }

  false
}

fn outcome_at(clause: Clause, at: Int, has_tally: Bool) -> VoteFact? {
  fact: VoteFact = match clause.at(at).kind {
    :cue(:passed) => :outcome(:passed)
    :cue(:failed) => :outcome(:failed)
    :cue(:withdrawn) => :outcome(:withdrawn)
    else => return outcome_after_tally(clause, at)
  }

  is_supposed = clause.pieces[..at].any(piece => piece.key is "if" | "unless" | "whether")
  if is_supposed or is_qualified(clause, at) or is_shortcoming(clause, at) { return none }
  if has_tally or is_said_of_a_question(clause, at) { fact } else { none }
}

// Tells "which failed to cover students" from "which failed to win a majority".
fn is_shortcoming(clause: Clause, at: Int) -> Bool {
  (clause.at(at - 1).key, clause.at(at).key, clause.at(at + 1).key) == ("which", "failed", "to")
    and not clause.pieces[at..].any(
      piece => piece.is_tally()
        or piece.is_vote_word()
        or piece.key is "pass" | "carry" | "majority" | "second" | "approval"
    )
}

// Reads the last words of "voted 9-2 to approve" and of "voted 9-2 to postpone".
fn outcome_after_tally(clause: Clause, at: Int) -> VoteFact? {
  if clause.at(at).cue() == :procedure and procedure_decided(clause) == at {
    return :outcome(:passed)
  }

  if clause.at(at - 1).key != "to" or not clause.at(at - 2).is_tally() { return none }
  :outcome(try decision_named(clause.at(at)))
}

fn decision_named(verb: Piece) -> Outcome? {
  match verb.key {
    "approve" | "adopt" | "pass" => :passed
    "reject" | "defeat" => :failed
    else => none
  }
}

// Tells "the motion was lost" from "the motion restores the routes lost last year".
fn is_said_of_a_question(clause: Clause, at: Int) -> Bool {
  subject = clause.at(clause.skip(at, -1, precedes_outcome))
  if subject.is_question() or subject.key is "" | ":" | "it" | "which" { return true }
  if paper_decided(clause) is not none { return true }

  object = clause.at(clause.skip(at, 1, piece => piece.key is "the" | "his" | "her"))
  if object.is_question() {
    return subject.key == "council" or clause.at(at).cue() == :withdrawn
  }

  clause.at(at + 1).kind == :mark and clause.pieces[..at].any(piece => piece.is_question())
}

fn precedes_outcome(piece: Piece) -> Bool {
  is_helping_word(piece)
    or piece.count() is not none
    or piece.key is "," | "and" | "therefore" | "declared" | "duly" | "narrowly"
}
