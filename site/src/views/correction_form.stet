// Takes a correction for one sentence, and shows what it would do before it's saved.
import ../correcting/preview { Preview }
import ../correcting/refusals { Refusal }
import ../text/corrections { Anchor, Correction, Lost, Meaning }
import ../workspace
import ./inspector { Meanings }

type Verdict = accepted(Preview) | refused(Refusal) | lost

fn judge(draft: Correction) -> Verdict {
  :accepted(workspace.try_out(draft)) catch e {
    match e {
      Refusal(refusal) => Verdict.refused(refusal)
      Lost(_) => :lost
    }
  }
}

// `children` are further buttons.
pub view CorrectionForm(anchor: Anchor, children: view(), on.save) {
  live saved = workspace.inputs.corrections.first_where(other => other.anchor == anchor)?.meaning
  var words: Text = if @saved is some(:words(text)) { text } else { "" }
  var is_nothing = @saved == :nothing
  live draft = Correction {
    anchor,
    meaning: if @is_nothing { Meaning.nothing } else { :words(@words.trim()) },
  }

  live verdict = judge(@draft)
  live can_save = @verdict is not :refused(_) and @saved != @draft.meaning

  <form
    on.submit={
      if @can_save {
        workspace.correct(@draft)
        on.save()
      }
    }
  >
    <label>
      "One plain sentence to read in its place"
      <input disabled={@is_nothing} value={edit @words}/>
    </label>
    <label><input type="checkbox" checked={edit @is_nothing}/> "This sentence means nothing"</label>
    <div class="preview" role="status">
      match @verdict {
        :refused(refusal) => <small class={if @words.is_empty() { "muted" } else { "danger" }}>
          {refusal.reason()}
        </small>
        :lost => <small class="muted">"It has no effect while it’s set aside."</small>
        :accepted(preview) => if @can_save {
          <div class="alert stack" style.gap="0.3rem">
            <span>"It would be read as:"</span>
            <Meanings reading={preview.reading} class="previewed"/>
            <b class="effect">{preview.effect()}</b>
          </div>
        } else {
          <small class="muted">"This correction is saved."</small>
        }
      }
    </div>
    <div class="row buttons">
      children()
      if @saved is not none {
        <button type="button" class="ghost" on.click={workspace.remove_correction(anchor)}>
          "Remove the correction"
        </button>
      }
      <button class="primary" disabled={not @can_save}>"Save the correction"</button>
    </div>
  </form>
}
