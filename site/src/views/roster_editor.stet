// The roster's text, and the members that were read from it.
import ../workspace

pub view RosterEditor() {
  <label>
    "Members, one to a line"
    <textarea
      id="roster-text"
      aria-label="Members, one to a line"
      spellcheck="false"
      placeholder="Hsu Chia-hao | Green Terrace | Xu Jiahao"
      value={workspace.inputs.roster_text}
      on.input={workspace.set_roster(value)}
    ></textarea>
    <small>
      "Give the name, then the party, then any other spellings, with | or commas between them. Columns from a spreadsheet work too."
    </small>
  </label>
  for i, name in workspace.council.repeated key i {
    <p class="alert warning">"{name} is listed more than once, and counts as one member."</p>
  }
  <h2>{workspace.council.members.size.with_noun("member", "members")}</h2>
  <ul class="list members">
    for member in workspace.council.members key member.name {
      <li>
        <div>
          {member.name}
          if not member.spellings.is_empty() { <small>"also {member.spellings.join(", ")}"</small> }
        </div>
        <span class="muted">{member.party}</span>
      </li>
    }
  </ul>
}
