// Finds the members who seem to be in a list of absences, departures or votes, but whom the reader
// lost, as it does Tsai in "Tsai, a nurse, and Wu left". They're flagged.
import ../text/tokens { starts_with_digit }
import ./debate { has_part_in_debate }
import ./exceptions { find_exceptions, is_excepted }
import ./pieces { Clause, Piece, Who }
import ./reading { Passage, people_in }
import ./statements { Finding, Statement }
import ./subjects { NameList, Subject, colon_after, is_object }
import ./unexplained { has_usual_part }
import ./voting { is_surely_a_vote }
import ./words {
  is_adverb, is_article, is_helping_word, is_preposition, is_verb_form, looks_like_verb,
}

// `pieces` are the whole sentence's, since a list may run over semicolons and into brackets.
pub fn flag_dropped(edit passages: List<Passage>, pieces: [Piece]) {
  var explained =
    passages.flat_map(passage => passage.findings.flat_map(finding => people_in(finding.statement)))
  if not pieces.any(piece => is_unexplained(piece, explained)) { return }

  quoted = passages.flat_map(
    passage => passage.clause.pieces[passage.quoted_at..].map(piece => piece.start)
  )
  sentence = Clause { pieces: pieces.filter(piece => not piece.is_committees) }
  for edit passage in passages {
    for at in 0..passage.clause.pieces.size {
      if not has_list(passage, at) { continue }

      start = passage.clause.at(at).start
      phrase = sentence.pieces.find_where(piece => piece.start == start) else continue
      var lost = List<Who>()
      for name, piece in sentence.pieces {
        // Speech runs to the end of its clause, and so takes in Wu in "Absent: Tsai, who asked for
        // leave, and Wu".
        is_only_spoken_of = quoted.has(piece.start) and not follows_a_comma(sentence, name)
        if is_unexplained(piece, explained)
            and not is_only_spoken_of
            and may_be_listed(sentence, name, phrase) {
          lost.push(piece.who() else panic("it's a name"))
        }
      }

      if not lost.is_empty() { add_doubt(edit passage, lost, at) }
      explained += lost
    }
  }
}

fn is_unexplained(piece: Piece, explained: [Who]) -> Bool {
  piece.names_a_member() and piece.who() is some(who) and not explained.has(who)
}

// Whether the phrase at this place tells of members who were away, or who voted. Those who are
// excepted from "all were present" were away.
fn has_list(passage: Passage, at: Int) -> Bool {
  piece = passage.clause.at(at)
  may_have_one = piece.cue() is some(:absent | :left) or piece.is_plain_choice()

  // Speech only seems to take in the last word of "Wu, who asked to go early, left".
  if at >= passage.quoted_at {
    lead = passage.clause.at(
      passage.clause.skip(
        at,
        -1,
        other => is_helping_word(other) or other.is_name() or other.key == "and",
      )
    )
    return may_have_one
      and lead.key == ","
      and passage.clause.at(passage.quoted_at - 2).key == "who"
  }

  is_of_members = passage.findings.any(
    finding => finding.at == at
      and finding.statement is :attendance(:absent | :left | :maybe_left | :all_present, _)
        | :vote(_)
      and people_in(finding.statement).any(who => who != :outsider)
  )
  is_of_members or (may_have_one and piece.voice != :remark and opens_list(passage.clause, at))
}

// Finds "Absent:", "in the absence of", "voting against were" and "opposed by".
fn opens_list(clause: Clause, phrase: Int) -> Bool {
  colon_after(clause, phrase) is not none
    or clause.at(phrase).key.ends_with(" of")
    or clause.at(phrase + 1).key is "was" | "were" | "by"
}

fn may_be_listed(sentence: Clause, name: Int, phrase: Int) -> Bool {
  if has_usual_part(sentence, name) or has_part_in_debate(sentence, name) { return false }

  // Whatever is written under a label is in its list, until the next label.
  if colon_after(sentence, phrase) is some(colon) {
    return colon < name and every at in colon + 1..name {
      sentence.at(at).key != ":" or sentence.at(at + 1).kind == :word
    }
  }

  is_of_all = sentence.at(phrase).cue() == :present
  if is_of_all and find_exceptions(sentence).all(exception => exception.at > name) { return false }

  first = sentence.skip(name, -1, piece => piece.names_a_member() or is_list_mark(piece)) + 1
  head = sentence.skip(first - 1, 1, is_list_mark)
  if head == first and is_governed(sentence, head) and not is_excepted(sentence, head) {
    return false
  }

  if sentence.at(name + 1).key == "'" or has_own_verb(sentence, name, phrase) { return false }

  if name < phrase {
    return not sentence.pieces[name..phrase].any(piece => piece.is_outcome())
  }

  first < head or is_of_all or opens_list(sentence, phrase)
}

fn is_list_mark(piece: Piece) -> Bool { piece.key is "," | ";" | "and" }

// Whether there's a comma between the last verb of speech and this name.
fn follows_a_comma(sentence: Clause, name: Int) -> Bool {
  speech = sentence.skip(name, -1, piece => piece.cue() is not some(:speech | :moved))
  sentence.pieces[speech + 1..name].any(piece => piece.key == ",")
}

// Finds Tsai in "a word with Tsai" and "after consulting Tsai", but not in "and newly elected
// Tsai".
fn is_governed(sentence: Clause, name: Int) -> Bool {
  word = sentence.at(name - 1).key
  if not word.ends_with("ed") and not word.ends_with("ing") {
    return is_object(sentence, NameList { first: name, last: name })
  }

  lead = sentence.at(sentence.skip(name - 1, -1, is_adverb))
  lead.kind != :mark
    and lead.key is not "and" | "the" | "was" | "were" | "with" | "except"
    and lead.cue() != :absent
    and not starts_with_digit(lead.key)
}

// Finds "Lin spoke", "Lin and Chen stayed" and "Lin, the host, agreed", but not "Lin did too".
fn has_own_verb(sentence: Clause, name: Int, phrase: Int) -> Bool {
  last = sentence.skip(
    sentence.skip(name, 1, piece => piece.is_name() or is_list_mark(piece)),
    -1,
    is_list_mark,
  )
  note_end = match sentence.at(last + 1).key {
    "," => sentence.skip(last + 1, 1, piece => piece.key is not "," | ";")
    "(" => sentence.skip(last + 1, 1, piece => piece.key != ")")
    else => last
  }

  at = sentence.skip(note_end, 1, is_adverb)
  may_be_own_verb(sentence, at)
    and sentence.skip(at - 1, 1, is_helping_word) != phrase
    and sentence.at(at).key is not "did" | "followed"
    and (note_end == last or not sentence.at(at + 1).is_name())
}

// The "read" of "Lin read the report" is known by its object.
fn may_be_own_verb(sentence: Clause, at: Int) -> Bool {
  word = sentence.at(at)
  if word.kind != :word {
    return word.cue() is some(:speech | :moved) or looks_like_verb(word.key)
  }

  if is_preposition(word) or word.key is "who" | "and" or word.key.ends_with("ing") {
    return word.key == "having"
  }

  is_verb_form(word) or is_article(sentence.at(at + 1))
}

// The doubt takes effect with the rest of its list.
fn add_doubt(edit passage: Passage, people: [Who], at: Int) {
  statement: Statement = if passage.clause.at(at).choice() is some(choice) {
    :vote(:named(choice, Subject { people, footing: :unclear }))
  } else {
    :attendance(:maybe_left, people)
  }

  doubt = Finding { statement, at }
  last = passage.findings.find_last_where(finding => finding.at == at)
    else passage.findings.find_last_where(finding => finding.at < at)
  passage.findings.insert((last else -1) + 1, doubt)
  passage.is_surely_a_vote = passage.is_surely_a_vote or is_surely_a_vote(passage.clause, [doubt])
}
