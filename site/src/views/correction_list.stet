// Every correction, with those that are set aside first.
import widgets/dialog

import ../correcting/standing { Entry }
import ../report/wording { meaning_text }
import ../text/corrections { Anchor }
import ../workspace
import ./correction_form { CorrectionForm }
import ./marks { Citation }

pub view CorrectionList() {
  var changing: Anchor? = none

  if workspace.entries.is_empty() {
    <div class="empty">
      <h2>"There are no corrections"</h2>
      <p>"If a sentence was misread, click it in the minutes and say how to read it."</p>
    </div>
  }
  for i, entry in workspace.entries key i {
    <Card entry={entry} on.change={@changing = entry.correction.anchor}/>
  }
  if @changing is some(anchor) {
    <dialog.Dialog aria-label="Change the correction" on.close={@changing = none}>
      <div class="stack">
        <h2>"Change the correction"</h2>
        <blockquote class="quoted">{anchor.text}</blockquote>
        <CorrectionForm anchor={anchor} on.save={@changing = none}>
          <button type="button" class="ghost" on.click={@changing = none}>"Close"</button>
        </CorrectionForm>
      </div>
    </dialog.Dialog>
  }
}

view Card(entry: Entry, on.change) {
  anchor = entry.correction.anchor
  subject = if entry.sentence is some(number) { "sentence {number}" } else { "“{anchor.text}”" }

  <div class="card stack correction-entry" style.gap="0.5rem">
    <blockquote class="quoted">
      if entry.sentence is some(number) { <Citation sentence={number}/> " " }
      {anchor.text}
    </blockquote>
    <p>"Correction: " <b>{meaning_text(entry.correction.meaning)}</b></p>
    if entry.set_aside is some(cause) {
      <p class="alert warning set-aside">"Set aside. {cause.message()}"</p>
    }
    <div class="row">
      <button class="small" aria-label="Change the correction of {subject}" on.click={on.change()}>
        "Change"
      </button>
      <button
        class="small ghost"
        aria-label="Remove the correction of {subject}"
        on.click={workspace.remove_correction(anchor)}
      >
        "Remove"
      </button>
    </div>
  </div>
}
