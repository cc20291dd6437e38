import icons { Icon }
import extra/panes { Pane, Panes }
import widgets/tooltips

import ./views/marked_minutes { MarkedMinutes }
import ./views/motions { Motions }

const layout = [
  Pane { label: "Sources", size: 480, least: 340 },
  Pane { label: "Results", least: 480 },
]

view Page() {
  <div class="page">
    <header class="masthead">
      <Icon name={icons.landmark}/>
      <h1>"Council Minutes to Votes"</h1>
      <p>"Who voted how, and how we know."</p>
    </header>
    <main>
      <Panes panes={layout}>
        view pane(index) {
          if index == 0 {
            <div class="panel"><MarkedMinutes/></div>
          } else {
            <div class="panel"><Motions/></div>
          }
        }
      </Panes>
    </main>
    <tooltips.Tooltips/>
  </div>
}
