// Keeps the questions before the council, and attaches each amendment to its motion.

pub table QuestionKind | label: Str {
  motion               | "Motion"
  amendment            | "Amendment"
  procedure            | "Procedural motion"
  adoption             | "Adoption"
}

// Adopting one of these is a question of its own. Its kind is `adoption` unless it's a motion.
pub type Paper = agenda | minutes

// How a sentence points to a question, as in "the motion", "Motion 2" or "Wu's amendment".
// `is_main` rules out a procedural motion, which "the motion" could otherwise mean. `noun` is
// the word before the number, such as "item".
pub data Reference {
  kind: QuestionKind,
  number: Text? = none,
  noun: Text? = none,
  mover: Int? = none,
  motion_number: Text? = none,
  is_main: Bool = false,
  paper: Paper? = none,
}

// `target` is what an amendment says that it amends. `paper` is what the question adopts, and
// `may_adopt` has those that its title names. `is_of_floor` says that what's moved is "the motion".
pub data Proposal {
  kind: QuestionKind,
  title: Text,
  number: Text? = none,
  noun: Text? = none,
  is_of_floor: Bool = false,
  mover: Int? = none,
  target: Reference? = none,
  is_heading: Bool = false,
  paper: Paper? = none,
  may_adopt: List<Paper> = [],
}

// A question is known by its place in the agenda. `root` is the main motion that it comes under.
// `floor` is the same, unless a paper is adopted while another motion is waiting to be decided. One
// that's been referred or tabled is still open.
pub data Question {
  proposal: Proposal,
  sentence: Int,
  parent: Int?,
  root: Int,
  floor: Int,
  is_open: Bool = true,
  is_put_aside: Bool = false,
}

pub fn Question.name(self) -> Text {
  if @proposal.kind == :adoption and @proposal.paper is some(paper) {
    "Adoption of the {paper.name}"
  } else if @proposal.number is some(number) {
    "{@proposal.kind.label} {number}"
  } else {
    @proposal.kind.label
  }
}

// `floor` is the main motion that's being discussed.
pub type Agenda { pub readonly questions: List<Question> = [], floor: Int? = none }
  // An amendment is only ever attached to a question that came before it.
  claim every id, question in @questions {
    if question.parent is some(parent) { 0 <= parent < id }
  }

pub fn Agenda.new() -> Agenda { Agenda {} }

// Returns a name such as "Amendment 1 to Motion 2".
pub fn Agenda.full_name(self, id: Int) -> Text {
  var name = @questions[id].name(), at = id
  while @questions[at].parent is some(parent) {
    link = if @questions[at].proposal.kind == :amendment { "to" } else { "on" }
    name.add(" {link} {@questions[parent].name()}")
    at = parent
  }

  name
}

pub fn Agenda.propose(edit self, take proposal: Proposal, sentence: Int) -> Int {
  if @already_listed(proposal) is some(id) {
    if proposal.mover is not none { @questions[id].proposal.mover = proposal.mover }
    @questions[id].proposal.is_heading = proposal.is_heading
    @questions[id].is_put_aside = false
    @floor = @questions[id].floor
    return id
  }

  id = @questions.size
  parent = @parent_for(proposal)
  if proposal.kind == :amendment and proposal.number is none {
    siblings =
      @questions.count(other => other.parent == parent and other.proposal.kind == :amendment)
    proposal.number = "{siblings + 1}"
  }

  root = if parent is some(above) { @questions[above].root } else { id }
  waiting = if proposal.paper is none { none } else { @find_open(none) }
  floor = (parent else waiting).map(other => @questions[other].floor) else id
  @questions.push(Question { proposal, sentence, parent, root, floor })
  @floor = floor
  id
}

// A heading and the sentence that then moves it are the same question, unless it was put aside in
// between. A heading "Proposal 1" isn't the earlier "Item 1".
fn Agenda.already_listed(self, proposal: Proposal) -> Int? {
  if proposal.number is not none {
    listed = try @find_open(Reference {
      kind: proposal.kind,
      number: proposal.number,
      noun: proposal.noun,
    })

    is_other = proposal.is_heading
      and proposal.kind == :motion
      and @questions[listed].proposal.noun != proposal.noun
    return if is_other { none } else { listed }
  }

  if proposal.paper is some(paper) { return @find_open(Reference { kind: proposal.kind, paper }) }

  id = try @questions.find_last_where(
    question => question.floor == question.root and question.floor == @floor
  )
  last = @questions[id]
  if last.is_put_aside and not proposal.is_of_floor { return none }

  is_waiting = last.is_open and last.proposal.is_heading and last.proposal.kind == proposal.kind
  if is_waiting and not proposal.is_heading { id } else { none }
}

fn Agenda.parent_for(self, proposal: Proposal) -> Int? {
  if proposal.kind is :motion | :adoption { return none }
  target = proposal.target else Reference { kind: :motion }
  @find_open(Reference { ..target, is_main: true })
}

// With no reference, this finds the latest undecided question under the motion on the floor.
pub fn Agenda.find_open(self, reference: Reference?) -> Int? {
  @questions.find_last_where(question => question.is_open and @matches(question, reference))
}

// A question that's decided can only be meant by its number.
pub fn Agenda.find_numbered(self, reference: Reference?) -> Int? {
  _ = try reference?.number
  @questions.find_last_where(question => @matches(question, reference))
}

pub fn Agenda.matches(self, question: Question, reference: Reference?) -> Bool {
  wanted = reference else return question.floor == @floor
  kind = question.proposal.kind
  if wanted.paper is some(paper) {
    return question.floor == @floor
      and (question.proposal.paper == paper
        or (kind == :motion and question.proposal.may_adopt.has(paper)))
  }

  if kind != wanted.kind
      and (kind, wanted.kind, wanted.is_main) is not (:procedure, :motion, false) {
    return false
  }

  if wanted.number is not none and wanted.number != question.proposal.number { return false }
  if wanted.noun != question.proposal.noun and @has_heading(wanted) { return false }
  if (wanted.mover, question.proposal.mover) is (some(a), some(b)) and a != b { return false }
  if wanted.motion_number is not none {
    return wanted.motion_number == @questions[question.root].proposal.number
  }

  question.floor == @floor or (kind == :motion and wanted.number is not none)
}

// Whether some question has just this noun and number. If none has, "Motion 1" may be "Item 1".
fn Agenda.has_heading(self, wanted: Reference) -> Bool {
  wanted.kind == :motion
    and wanted.noun is not none
    and @questions.any(
      other => other.proposal.noun == wanted.noun and other.proposal.number == wanted.number
    )
}

pub fn Agenda.put_aside(edit self, reference: Reference?) {
  if @find_open(reference) is some(id) { @questions[id].is_put_aside = true }
}

pub fn Agenda.close(edit self, id: Int) {
  @questions[id].is_open = false
  @floor = @questions[id].floor
}

pub fn Agenda.close_all(edit self) {
  @questions = @questions.map(question => Question { ..question, is_open: false })
}
