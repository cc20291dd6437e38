// Shows how one sentence was read, and lets the volunteer correct that or teach a phrase from it.
import widgets/dialog

import ../reading/reading { Reading }
import ../report/paraphrase { paraphrase }
import ../text/corrections { anchor_of }
import ../text/cues { Cue, Topic }
import ../text/tokens { phrase_key }
import ../workspace
import ./correction_form { CorrectionForm }
import ./marked_minutes { MarkedWords }

pub view Inspector(reading: Reading, on.close) {
  live anchor = anchor_of(workspace.found.sentences(), reading.sentence.number)

  <dialog.Dialog aria-label="Sentence {reading.sentence.number}" on.close={on.close()}>
    <div class="stack">
      <h2>"Sentence {reading.sentence.number}"</h2>
      <blockquote class="quoted"><MarkedWords reading={reading}/></blockquote>
      <Meanings reading={reading} class="meanings" aria-live="polite"/>
      <h3>"Correct this sentence"</h3>
      <CorrectionForm anchor={@anchor} key={@anchor}/>
      <hr style.margin="0"/>
      <h3>"Or teach a phrase"</h3>
      <Teach text={reading.sentence.text} on.close={on.close()}/>
    </div>
  </dialog.Dialog>
}

pub view Meanings(reading: Reading, ...ul) {
  <ul ...>
    if reading.statements().is_empty() { <li>"Nothing was taken from this sentence."</li> }
    if reading.correction is not none and reading.is_underlined {
      <li>"It’s underlined, so whoever it names is no longer known to be in the room."</li>
    }
    for i, statement in reading.statements() key i {
      <li>{paraphrase(statement, workspace.found.members)}</li>
    }
  </ul>
}

view Teach(text: Str, on.close) {
  var phrase = ""
  var meaning = Cue.left
  live is_in_sentence = phrase_key(text).contains(phrase_key(@phrase))

  <form
    on.submit={
      workspace.teach(@meaning, @phrase)
      @phrase = ""
    }
  >
    <label>
      "Words that were missed or misread" <input placeholder="slipped away" value={edit @phrase}/>
    </label>
    if not @is_in_sentence {
      <small class="danger" role="status">"Those words aren’t in this sentence."</small>
    }
    <label>
      "What they mean, wherever they appear"
      <select id="meaning" value={edit @meaning}>
        for topic in Topic.all {
          <optgroup label={topic.label}>
            for cue in Cue.all {
              if cue.topic == topic { <option value={cue.name}>{cue.label}</option> }
            }
          </optgroup>
        }
      </select>
    </label>
    <footer>
      <button type="button" class="ghost" on.click={on.close()}>"Close"</button>
      <button disabled={@phrase.is_blank() or not @is_in_sentence}>"Add the phrase"</button>
    </footer>
  </form>
}
