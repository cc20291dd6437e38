import ../testing/small_council { small_lexicon }
import ./marking { mark_pieces }

fn clause_of(text: Str) -> Clause { Clause { pieces: mark_pieces(text, small_lexicon()) } }

const family_names: List<Text> = ["lin", "wu", "chen", "chen", "kao"]

fn words(clause: Clause) -> Text {
  clause.pieces
    .map(piece => if piece.kind is :name(:member(member)) {
      family_names[member]
    } else {
      piece.key
    })
    .join(" ")
}

fn split(text: Str) -> List<Text> { split_clauses(clause_of(text).pieces).map(words) }

expect split("The amendment failed and the motion passed")
  == ["the amendment failed", "the motion passed"]

expect split("Wu moved to adjourn, which failed") == ["wu moved to adjourn", "which failed"]
expect split("Ayes: Wu; Lin; Noes: Kao") == ["ayes : wu ; lin", "noes : kao"]

test "brackets are lifted out of a list" {
  var clause = clause_of("Wu (on leave), Lin")
  expect take_asides(edit clause).map(words) == ["wu on leave"]
  expect words(clause) == "wu , lin"
}
