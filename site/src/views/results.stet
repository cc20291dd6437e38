// The side of the page that shows what was reconstructed, a stage at a time.
import widgets/tabs

import ../counting/ballots { Ballot }
import ../navigation { Stage }
import ../workspace
import ./download { Download }
import ./marks { BallotIcon }
import ./motions { Motions }
import ./review { Review }
import ./timeline { Timeline }
import ./voting_table { VotingTable }

pub view Results() {
  <section class="half" aria-label="Results">
    <tabs.Tabs
      id="stages"
      aria-label="Stages"
      items={Stage.all}
      selected={navigation.stage}
      on.select={navigation.open_stage(value)}
    >
      view label(stage) {
        {stage.label}
        if stage == :flags and not workspace.found.flags.is_empty() {
          " " <span class="badge danger">"{workspace.found.flags.size}"</span>
        }
      }
    </tabs.Tabs>
    <tabs.Panel id="stages" class="panel" key={navigation.stage}>
      if workspace.found.readings.is_empty() {
        <div class="empty">
          <h2>"Paste the minutes to begin"</h2>
          <p>
            "Sentences like “The motion passed nine to two, with Councilors Wu and Chang opposed” become a voting table."
          </p>
        </div>
      } else if workspace.found.members.is_empty() {
        <div class="empty">
          <h2>"Now add the roster"</h2>
          <p>"It needs every member of the council, including those who were away."</p>
          <button on.click={navigation.open_source(:roster)}>"Go to the roster"</button>
        </div>
      } else {
        <CurrentStage/>
      }
    </tabs.Panel>
  </section>
}

view CurrentStage() {
  if workspace.found.votes.is_empty() {
    <p class="alert warning">
      "No votes were found. If these minutes have their own words for “passed” or “failed”, add them under Phrases."
    </p>
  } else if navigation.stage is :motions | :ballots {
    <Totals/>
  }

  match navigation.stage {
    :attendance => <Timeline/>
    :motions => <Motions/>
    :flags => <Review/>
    :ballots => <VotingTable/>
    :download => <Download/>
  }
}

// This is also the key to the symbols.
view Totals() {
  ballots = workspace.found.votes.flat_map(vote => vote.reckoning.ballots)
  marked = workspace.found.votes.sum(
    vote => List
      .filled_by(workspace.found.members.size, member => member)
      .count(member => workspace.found.is_marked(vote, member))
  )

  <dl class="totals">
    <Total
      example={:recorded(:yes)}
      count={ballots.count(ballot => ballot is :recorded(_))}
      word="recorded"
    >
      "Named in the minutes"
    </Total>
    <Total
      example={:deduced(:yes)}
      count={ballots.count(ballot => ballot is :deduced(_))}
      word="deduced"
    >
      "The only possibility"
    </Total>
    <Total example={:unknown} count={ballots.count(ballot => ballot == :unknown)} word="unknown">
      "Never guessed"
    </Total>
    <Total example={:absent} count={ballots.count(ballot => ballot == :absent)} word="absent">
      "Out of the room"
    </Total>
    if marked > 0 {
      <Total example={:deduced(:yes)} count={marked} word="corrected" is_marked={true}>
        "Changed by a correction"
      </Total>
    }
  </dl>
}

view Total(example: Ballot, count: Int, word: Str, children: view(), is_marked: Bool = false) {
  <div>
    <dt><BallotIcon ballot={example} is_marked={is_marked}/> "{count.with_commas()} {word}"</dt>
    <dd>children()</dd>
  </div>
}
