import ../testing/small_council { small_lexicon }
import ./marking { mark_pieces }

fn clause_of(text: Str) -> Clause { Clause { pieces: mark_pieces(text, small_lexicon()) } }
fn proposal(text: Str) -> Proposal? { read_proposal(text, clause_of(text))?.proposal }
fn reference(text: Str) -> Reference? { read_reference(clause_of(text)) }

expect proposal("Proposal No. 11203: bus fares.") == Proposal {
  kind: :motion,
  title: "Bus fares",
  number: "11203",
  noun: "proposal",
  is_heading: true,
}

expect proposal("Wu moved that fares be cut.")
  == Proposal { kind: :motion, title: "That fares be cut", mover: 1 }

expect proposal("Wu moved to amend Motion 2 by adding a route.")?.target
  == Reference { kind: :motion, number: "2", noun: "motion" }

expect proposal(each("An amendment was moved by Wu.", "Wu moved that the motion be amended."))?.kind
  == :amendment

expect proposal("Wu moved to postpone the motion.")?.kind == :procedure

expect proposal(
  each("The council moved to the next hall.", "Motion 2: passed.", "The motion moved by Wu passed.")
) is none

expect reference("The motion, with the amendment, passed.") == Reference { kind: :motion }
expect reference("After the amendment, the motion passed.") == Reference { kind: :motion }

expect reference("The second amendment to Motion 3 failed.")
  == Reference { kind: :amendment, number: "2", motion_number: "3" }

expect reference("Councilor Wu's amendment failed.") == Reference { kind: :amendment, mover: 1 }
expect reference("The motion to postpone failed.") == Reference { kind: :procedure }
expect reference("The council approved the motion 9 to 2.") == Reference { kind: :motion }
expect reference("It passed.") is none
