// Everything that's flagged, with a way to mend what can be mended here.
import ../text/corrections { Correction, anchor_of }
import ../workspace
import ./marked_minutes { MarkedWords, ReadAs }
import ./marks { Citation, FlagLine }

pub view Review() {
  if workspace.found.flags.is_empty() {
    <div class="empty">
      <h2>"Nothing is flagged"</h2>
      <p>"The names, tallies and attendance that were recognized all agree."</p>
    </div>
  } else {
    <p class="muted">
      "Tallies are never adjusted to fit. Check these against the original minutes, since the slip may be the translator’s."
    </p>
  }

  for sentence, flags in workspace.found.flags.group_by(flag => flag.sentence) {
    <div class="card stack" style.gap="0.5rem">
      <blockquote class="quoted">
        <MarkedWords reading={workspace.found.readings[sentence - 1]}/>
      </blockquote>
      for i, flag in flags key i {
        <FlagLine flag={flag}/>
        if flag.problem is :unknown_name(spelling) {
          <Identify spelling={spelling} key={spelling}/>
        }
      }
    </div>
  }

  <Missed/>
}

view Missed() {
  missed = workspace.found.readings.filter(reading => reading.is_underlined)

  if missed.is_empty() { return }
  <h2>"Worth a second look"</h2>
  <p class="muted">
    "These sentences name a member or a party, but nothing was taken from them, so whoever they name is no longer known to be in the room. Mark a harmless one as meaning nothing, or click it in the minutes to correct it or teach its phrase."
  </p>
  for reading in missed key reading.sentence.number {
    number = reading.sentence.number
    <div class="row missed-sentence">
      <blockquote class="quoted second-look">
        <Citation sentence={number}/> " {reading.sentence.text}" <ReadAs reading={reading}/>
      </blockquote>
      <button
        class="small"
        aria-label="Sentence {number} means nothing"
        on.click={mark_as_nothing(number)}
      >
        "Means nothing"
      </button>
    </div>
  }
}

fn mark_as_nothing(number: Int) {
  workspace.correct(Correction {
    anchor: anchor_of(workspace.found.sentences(), number),
    meaning: :nothing,
  })
}

view Identify(spelling: Str) {
  var chosen = ""

  <form class="row" on.submit={workspace.add_spelling(@chosen, spelling)}>
    <select aria-label="Who is {spelling}?" value={edit @chosen}>
      <option value="">"It’s a spelling of…"</option>
      for member in workspace.found.members key member.name {
        <option value={member.name}>{member.name}</option>
      }
    </select>
    <button disabled={@chosen.is_empty()}>"Add the spelling"</button>
    <button type="button" class="ghost" on.click={workspace.add_member(spelling)}>
      "Add as a new member"
    </button>
  </form>
}
