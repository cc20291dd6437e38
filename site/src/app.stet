import icons { Icon }
import extra/panes { Pane, Panes }
import widgets/toasts
import widgets/tooltips

import ./navigation
import ./views/results { Results }
import ./views/sources { Sources }
import ./workspace

const layout = [
  Pane { label: "Sources", size: 480, least: 340 },
  Pane { label: "Results", least: 480 },
]

view Page() {
  <div class="page">
    <Masthead/>
    <main>
      <Panes panes={layout}>
        view pane(index) {
          if index == 0 {
            <Sources/>
          } else {
            <Results/>
          }
        }
      </Panes>
    </main>
    <toasts.ToastList/>
    <tooltips.Tooltips/>
  </div>
}

view Masthead() {
  <header class="masthead">
    <Icon name={icons.landmark}/>
    <h1>"Council Minutes to Votes"</h1>
    <p>"Who voted how, and how we know."</p>
    <div class="row">
      if not workspace.is_sample {
        <button
          class="ghost"
          on.click={
            workspace.load_sample()
            navigation.stop_editing()
          }
        >
          "Load the sample"
        </button>
      }
      <button
        on.click={
          if not workspace.inputs.minutes.is_blank() { workspace.start_afresh() }
          navigation.edit_minutes()
        }
      >
        <Icon name={icons.clipboard_paste}/>"Paste new minutes"
      </button>
    </div>
  </header>
}
