import icons { Icon }
import extra/panes { Pane, Panes }
import widgets/toasts
import widgets/tooltips

import ./navigation
import ./views/results { Results }
import ./views/sources { Sources }
import ./workspace

const layout = [
  Pane { label: "Sources", size: 480, least: 340 },
  Pane { label: "Results", least: 480 },
]

view Page() {
  <div class="page">
    <Masthead/>
    if navigation.is_narrow { <OneHalf/> } else { <BothHalves/> }
    <toasts.ToastList/>
    <tooltips.Tooltips/>
  </div>
}

view BothHalves() {
  <main>
    <Panes panes={layout}>
      view pane(index) {
        if index == 0 { <Sources/> } else { <Results/> }
      }
    </Panes>
  </main>
}

view OneHalf() {
  <main>
    if navigation.shows_sources { <Sources/> } else { <Results/> }
  </main>
  <div class="segmented halves" role="group" aria-label="What to show">
    <button
      aria-pressed={navigation.shows_sources}
      on.click={navigation.open_source(navigation.source)}
    >
      "Sources"
    </button>
    <button
      aria-pressed={not navigation.shows_sources}
      on.click={navigation.open_stage(navigation.stage)}
    >
      "Results"
    </button>
  </div>
}

view Masthead() {
  <header class="masthead">
    <Icon name={icons.landmark}/>
    <h1>"Council Minutes to Votes"</h1>
    <p class="tagline">"Who voted how, and how we know."</p>
    <div class="row">
      if not workspace.is_sample {
        <button
          class="ghost"
          on.click={
            workspace.load_sample()
            navigation.stop_editing()
          }
        >
          "Load the sample"
        </button>
      }
      <button
        on.click={
          if not workspace.is_cleared { workspace.start_afresh() }
          navigation.edit_minutes()
        }
      >
        <Icon name={icons.clipboard_paste}/>"Paste new minutes"
      </button>
    </div>
  </header>
}
