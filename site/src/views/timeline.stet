// Who was in the room at each vote, and the sentences that say so.
import ../meeting/room { Whereabouts }
import ../navigation
import ../report/stretches { Stretch, stretches_of }
import ../workspace
import ./marks { Citation }

pub view Timeline() {
  if not workspace.found.votes.is_empty() {
    <h2>"Who was in the room at each vote"</h2>
    <Tracks/>
    <p class="row legend">
      for whereabouts in Whereabouts.all {
        <span><i class="bar is-{whereabouts.name}"></i>{whereabouts.label}</span>
      }
    </p>
  }

  <h2>"Comings and goings"</h2>
  <Movements/>
}

view Tracks() {
  <div class="tracks">
    <small class="muted">"Vote"</small>
    <div class="scale">
      for vote in workspace.found.votes key vote.number { <small>"{vote.number}"</small> }
    </div>
    for id, member in workspace.found.members key id {
      <span>{member.name}</span>
      <div class="track" id="track-{id}" role="group" aria-label={member.name}>
        for stretch in stretches_of(workspace.found.votes, id) key stretch.first {
          <Bar stretch={stretch}/>
        }
      </div>
    }
  </div>
}

view Bar(stretch: Stretch) {
  <button
    class="plain bar is-{stretch.place.whereabouts.name}"
    style.grid-column="{stretch.first} / {stretch.last + 1}"
    aria-label={stretch.description()}
    data-tip={stretch.description()}
    disabled={stretch.place.sentence is none}
    on.click={navigation.show_sentence(stretch.place.sentence else return)}
  >
    if stretch.place.sentence is some(sentence) { "§{sentence}" }
  </button>
}

view Movements() {
  groups =
    workspace.found.movements.group_by(movement => (movement.sentence, movement.change)).values()

  if groups.is_empty() {
    <p class="muted">"Nothing about attendance was found, so any member may have been there."</p>
  }
  <ul class="list movements">
    for i, group in groups key i {
      <li>
        <div>
          <b>"{group[0].change.label}: "</b>
          {group.map(movement => workspace.found.members[movement.member].name).join(", ")}
        </div>
        <Citation sentence={group[0].sentence}/>
      </li>
    }
  </ul>
}
