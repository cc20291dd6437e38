// The small things that every stage draws: a ballot's symbol, a citation and a flag.
import icons { Icon }

import ../counting/ballots { Ballot }
import ../meeting/flags { Flag }
import ../navigation
import ../report/wording { basis_of }
import ../workspace

// Draws within a circle of radius 10. A recorded vote is solid, and a deduced one is an outline.
// One that's marked as corrected has a square at its corner.
pub view BallotShape(ballot: Ballot, is_marked: Bool = false) {
  <g
    class="ballot basis-{basis_of(ballot).name}"
    class.absent={ballot == :absent}
    class.tone-yes={ballot.choice() == :yes}
    class.tone-no={ballot.choice() == :no}
    class.abstain={ballot.choice() == :abstain}
  >
    <circle r="9.2"/>
    match ballot.choice() {
      some(:yes) => <path d="M-4 0.3 -1.2 3.2 4.2 -3"/>
      some(:no) => <path d="M-3.3 -3.3 3.3 3.3M3.3 -3.3 -3.3 3.3"/>
      some(:abstain) => <path d="M0 -4 4 3 -4 3Z"/>
      some(:no_vote) => <path d="M-4 0H4"/>
      none => if ballot == :unknown {
        <path d="M-2.5 -2.2a2.5 2.5 0 1 1 3.6 2.2Q0 .6 0 1.6M0 4.6v.1"/>
      }
    }
    if is_marked {
      <rect class="corrected" x="3" y="-10" width="7" height="7" rx="1"/>
    }
  </g>
}

pub view BallotIcon(ballot: Ballot, is_marked: Bool = false) {
  <svg class="ballot-icon" viewBox="-10 -10 20 20" aria-hidden="true">
    <BallotShape ballot={ballot} is_marked={is_marked}/>
  </svg>
}

pub view Citation(sentence: Int) {
  <button
    type="button"
    class="citation plain"
    aria-label="Show sentence {sentence}"
    on.click={navigation.show_sentence(sentence)}
  >
    "§{sentence}"
  </button>
}

pub view FlagLine(flag: Flag) {
  severity = flag.problem.severity

  <p class="flag flag-{severity.name}">
    <Icon name={if severity == :note { icons.info } else { icons.flag }}/>
    <span>
      <b>"{severity.label}. "</b>
      "{flag.message(workspace.found.members)} "
      <Citation sentence={flag.sentence}/>
    </span>
  </p>
}
