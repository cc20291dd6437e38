// The side of the page where the volunteer enters things.
import icons { Icon }
import uploads
import widgets/tabs
import widgets/toasts

import ../navigation { Source }
import ../workspace
import ./correction_list { CorrectionList }
import ./marked_minutes { MarkedMinutes }
import ./phrase_editor { PhraseEditor }
import ./roster_editor { RosterEditor }

pub view Sources() {
  <section class="half sources" aria-label="Sources">
    <tabs.Tabs
      id="sources"
      aria-label="Sources"
      items={Source.all}
      selected={navigation.source}
      on.select={navigation.open_source(value)}
    >
      view label(source) {
        set_aside = workspace.entries.count(entry => entry.set_aside is not none)
        {source.label}
        if source == :corrections and set_aside > 0 {
          " " <span class="badge warning" data-tip="Set aside">"{set_aside}"</span>
        }
      }
    </tabs.Tabs>
    <tabs.Panel id="sources" class="panel" key={navigation.source}>
      match navigation.source {
        :minutes => <Minutes/>
        :roster => <RosterEditor/>
        :phrases => <PhraseEditor/>
        :corrections => <CorrectionList/>
      }
    </tabs.Panel>
  </section>
}

action open_file(file: File) {
  queue if running

  if await Files.read_text(file) is some(text) {
    workspace.replace_texts(text, copy workspace.inputs.roster_text, "The file was opened.")
  } else {
    toasts.show(
      "That isn’t plain UTF-8 text. Copy the words out of it, and paste them here.",
      kind: :error,
    )
  }
}

view Minutes() {
  is_blank = workspace.inputs.minutes.is_blank()

  if navigation.is_editing or is_blank {
    <div class="row">
      <uploads.FileButton
        class="small"
        accept=".txt,text/plain"
        multiple={false}
        on.files={for file in value { open_file(file) }}
      >
        <Icon name={icons.folder_open}/> "Open a text file"
      </uploads.FileButton>
      <button class="small primary end" disabled={is_blank} on.click={navigation.stop_editing()}>
        "Done"
      </button>
    </div>
    <textarea
      id="minutes-text"
      aria-label="Text of the minutes"
      placeholder="Paste the English minutes of one meeting here."
      value={workspace.inputs.minutes}
      on.input={
        workspace.set_minutes(value)
        navigation.edit_minutes()
      }
    ></textarea>
    <small class="muted">"Everything stays in this browser."</small>
  } else {
    <div class="row">
      <small class="muted">"Click a sentence to see how it was read."</small>
      <button class="small end" on.click={navigation.edit_minutes()}>
        <Icon name={icons.pencil}/>"Edit"
      </button>
    </div>
    <MarkedMinutes/>
  }
}
