// Everything that's flagged, with a way to mend what can be mended here.
import ../workspace
import ./marked_minutes { MarkedWords }
import ./marks { FlagLine }

pub view Review() {
  if workspace.found.flags.is_empty() {
    <div class="empty">
      <h2>"Nothing is flagged"</h2>
      <p>"The names, tallies and attendance that were recognized all agree."</p>
    </div>
  } else {
    <p class="muted">
      "Tallies are never adjusted to fit. Check these against the original minutes, since the slip may be the translator’s."
    </p>
  }

  for i, flag in workspace.found.flags key i {
    <div class="stack flagged" style.gap="0.4rem">
      <FlagLine flag={flag}/>
      <blockquote class="quoted">
        <MarkedWords reading={workspace.found.readings[flag.sentence - 1]}/>
      </blockquote>
      if flag.problem is :unknown_name(spelling) { <Identify spelling={spelling} key={spelling}/> }
    </div>
  }
}

view Identify(spelling: Str) {
  var chosen = ""

  <form class="row" on.submit={workspace.add_spelling(@chosen, spelling)}>
    <select aria-label="Who is {spelling}?" value={edit @chosen}>
      <option value="">"It’s a spelling of…"</option>
      for member in workspace.found.members key member.name {
        <option value={member.name}>{member.name}</option>
      }
    </select>
    <button disabled={@chosen.is_empty()}>"Add the spelling"</button>
    <button type="button" class="ghost" on.click={workspace.add_member(spelling)}>
      "Add as a new member"
    </button>
  </form>
}
