// Every phrase that's recognized, as chips to add to, correct or remove.
import widgets/combobox { MultiSelect, Option }

import ../meeting/record { LosingOrder }
import ../text/cues { Cue, Topic }
import ../workspace

table describe_order(order: LosingOrder) -> Str {
  :unsettled         => "Flag it, and don’t guess"
  :larger_is_against => "Seven were against"
  :first_is_in_favor => "Seven were in favor"
}

pub view PhraseEditor() {
  <div class="row">
    <small class="muted">"Type a phrase and press Enter."</small>
    <button
      class="small end"
      disabled={workspace.inputs.phrasebook.is_usual()}
      on.click={workspace.reset_phrases()}
    >
      "Reset the phrases"
    </button>
  </div>
  for topic in Topic.all {
    <h2>{topic.label}</h2>
    for cue in Cue.all {
      if cue.topic == topic { <Phrases cue={cue}/> }
    }
    if topic == :outcome {
      <label>
        "When a motion “failed seven to four”"
        <select
          id="losing-order"
          value={workspace.inputs.losing_order}
          on.change={workspace.set_losing_order(value)}
        >
          for order in LosingOrder.all {
            <option value={order.name}>{describe_order(order)}</option>
          }
        </select>
      </label>
    }
  }
}

view Phrases(cue: Cue) {
  chosen =
    workspace.inputs.phrasebook.phrases(cue).map(phrase => Option { value: phrase, label: phrase })

  <div class="stack" style.gap="0.3rem">
    <label for="phrases-{cue.name}">{cue.label}</label>
    <MultiSelect
      id="phrases-{cue.name}"
      allows_custom={true}
      options={[]}
      no_options=""
      chosen={chosen}
      on.change={workspace.set_phrases(cue, value.map(option => option.value))}
    />
  </div>
}
