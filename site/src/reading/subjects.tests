import ../testing/small_council { small_lexicon }
import ./marking { mark_pieces }

// Returns the subject of the last phrase in the text.
fn subject(text: Str) -> Subject? {
  pieces = mark_pieces(text, small_lexicon())
  find_subject(Clause { pieces }, try pieces.find_last_where(piece => piece.cue() is not none))
}

const lin = Who.member(0)
const wu = Who.member(1)

test "two members are found on either side of the phrase" {
  text = each(
    "It passed 3 to 2 with Councilors Lin and Wu opposed",
    "Councilor Lin, Councilor Wu both voted against",
    "Members voting against were Lin and Wu",
    "Two against (Lin and Wu)",
    "Lin and Wu, in protest, walked out",
    "After an exchange with Councilor Kao, Councilors Lin and Wu left",
  )
  expect subject(text) == Subject { people: [lin, wu], footing: :clear }
}

expect subject("Noes (2): Lin, Wu") == Subject { people: [lin, wu], footing: :labeled }

expect subject(
  each(
    "An aide to Wu left",
    "Lin thanked Wu and left",
    "Wu's aide left",
    "All but Wu voted against",
  )
)?.footing == :unclear

expect subject(each("Members absent: none", "Wu had not arrived", "A quorum was present")) is none
