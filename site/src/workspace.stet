// What the volunteer has entered, which is kept in the browser, and all that follows from it.
import json { Json }
import storage
import widgets/toasts

import ./correcting/preview { Preview, preview }
import ./correcting/rereading { reread }
import ./correcting/standing { entries_of }
import ./meeting/meeting { reconstruct }
import ./meeting/record { LosingOrder }
import ./sample
import ./text/corrections { Anchor, Correction, with_correction }
import ./text/cues { Cue }
import ./text/phrases { Phrasebook }
import ./text/roster { parse_roster, with_member, with_spelling }

pub data Inputs {
  minutes: Text = "",
  roster_text: Text = "",
  phrasebook: Phrasebook = Phrasebook(),
  losing_order: LosingOrder = :unsettled,
  corrections: List<Correction> = [],
}

pub Inputs is Json

live saved = storage.slot("minutes-to-votes", Inputs {
  minutes: sample.minutes,
  roster_text: sample.roster_text,
})

pub live inputs = @saved.value
pub live council = parse_roster(@inputs.roster_text)

live uncorrected =
  reconstruct(@inputs.minutes, @council.members, @inputs.phrasebook, @inputs.losing_order)

pub live found = if @inputs.corrections.is_empty() {
  @uncorrected
} else {
  reread(@uncorrected, @inputs.corrections, @inputs.phrasebook, @inputs.losing_order)
}

pub live entries = entries_of(@inputs.corrections, @found)

pub live is_sample = @texts == Texts { minutes: sample.minutes, roster_text: sample.roster_text }
pub live is_cleared = @inputs.minutes.is_blank() and @inputs.corrections.is_empty()

pub fn set_minutes(text: Str) { @saved.change(it => it.minutes = text) }
pub fn set_roster(text: Str) { @saved.change(it => it.roster_text = text) }

pub fn add_member(name: Str) { set_roster(with_member(@inputs.roster_text, name)) }

pub fn add_spelling(name: Str, spelling: Str) {
  set_roster(with_spelling(@inputs.roster_text, name, spelling))
}

pub fn try_out(draft: Correction) -> Preview {
  preview(
    draft, @inputs.corrections, @found, @uncorrected, @inputs.phrasebook, @inputs.losing_order,
  )
}

pub fn correct(correction: Correction) {
  @saved.change(it => it.corrections = with_correction(it.corrections, correction))
}

pub fn remove_correction(anchor: Anchor) {
  @saved.change(it => it.corrections.retain(other => other.anchor != anchor))
}

// The roster is kept for the council's next meeting, unless it's the sample's.
pub fn start_afresh() {
  kept = if @inputs.roster_text == sample.roster_text { "" } else { copy @inputs.roster_text }
  replace_texts("", kept, "The minutes were cleared.")
}

pub fn load_sample() {
  replace_texts(sample.minutes, sample.roster_text, "The sample was loaded.")
}

// The corrections go and come back with their minutes.
data Texts { minutes: Text, roster_text: Text, corrections: List<Correction> = [] }

// The replacement that Undo is offered for.
data Replacement { before: Texts, written: Texts }

var undoable: Replacement? = none

live texts = Texts {
  minutes: @inputs.minutes,
  roster_text: @inputs.roster_text,
  corrections: @inputs.corrections,
}

const set_aside_notice = "Your later changes were set aside."

fn set_texts(texts: Texts) {
  @saved.change(it => {
    (it.minutes, it.roster_text) = (texts.minutes, texts.roster_text)
    it.corrections = texts.corrections
  })
}

// Replacements with no typing between them are undone together, so that a second one doesn't lose
// what the first displaced. An Undo that displaces later work can itself be undone.
pub action replace_texts(minutes: Text, roster_text: Text, notice: Text) {
  restart if running

  written = Texts { minutes, roster_text }
  before = copy if @undoable is some(last) and last.written == @texts {
    last.before
  } else {
    @texts
  }

  @undoable = Replacement { before, written }
  set_texts(written)

  // A roster serves for many meetings, so the offer to bring it back has no time limit.
  is_roster_lost = not [roster_text, sample.roster_text, ""].has(before.roster_text)
  is_undone =
    await toasts.show_with_button(notice, "Undo", duration: if is_roster_lost { 0s } else { 10s })
  @undoable = none
  if not is_undone { return }

  later = copy @texts
  set_texts(before)
  if later != written and await toasts.show_with_button(set_aside_notice, "Undo") {
    set_texts(later)
  }
}

pub fn set_losing_order(order: LosingOrder) { @saved.change(it => it.losing_order = order) }
pub fn set_phrases(cue: Cue, chosen: [Text]) { @saved.change(it => it.phrasebook.set(cue, chosen)) }
pub fn teach(cue: Cue, phrase: Str) { @saved.change(it => it.phrasebook.teach(cue, phrase)) }

pub action reset_phrases() {
  restart if running

  before = copy @inputs.phrasebook
  @saved.change(it => it.phrasebook = Phrasebook())
  if not await toasts.show_with_button("The phrases were reset.", "Undo") { return }

  later = copy @inputs.phrasebook
  @saved.change(it => it.phrasebook = before)
  if not later.is_usual() and await toasts.show_with_button(set_aside_notice, "Undo") {
    @saved.change(it => it.phrasebook = later)
  }
}
