fn motion(number: Str) -> Proposal {
  Proposal { kind: :motion, title: "", number: "{number}", is_heading: true }
}

const amendment = Proposal { kind: :amendment, title: "" }

fn agenda_of(proposals: [Proposal]) -> Agenda {
  var agenda = Agenda()
  for sentence, proposal in proposals { _ = agenda.propose(proposal, sentence) }
  agenda
}

fn names(agenda: Agenda) -> List<Text> {
  List.filled_by(agenda.questions.size, id => agenda.full_name(id))
}

test "an amendment goes to the motion on the floor, unless it names another question" {
  to_first = Proposal { ..amendment, target: Reference { kind: :motion, number: "1" } }
  to_amendment = Proposal { ..amendment, target: Reference { kind: :amendment } }
  agenda = agenda_of([motion("1"), motion("2"), amendment, amendment, to_first, to_amendment])
  expect names(agenda)[2..] == [
    "Amendment 1 to Motion 2",
    "Amendment 2 to Motion 2",
    "Amendment 1 to Motion 1",
    "Amendment 1 to Amendment 1 to Motion 1",
  ]
}

test "an amendment isn't attached to a motion that's already decided" {
  var agenda = agenda_of([motion("1")])
  agenda.close(0)
  id = agenda.propose(amendment, 2)
  expect agenda.questions[id].parent is none
}

test "moving a heading makes no second question, but moving again does" {
  moved = Proposal { kind: :motion, title: "", mover: 3 }
  expect agenda_of([motion("1"), moved]).questions.map(question => question.proposal.mover) == [3]
  expect names(agenda_of([motion("1"), moved, moved])) == ["Motion 1", "Motion"]
}

test "“the motion” is a pending procedural one, and “the main motion” is not" {
  agenda = agenda_of([motion("1"), Proposal { kind: :procedure, title: "" }])
  expect agenda.find_open(Reference { kind: :motion }) == 1
  expect agenda.find_open(Reference { kind: :motion, is_main: true }) == 0
  expect agenda.find_open(Reference { kind: :amendment }) is none
}
