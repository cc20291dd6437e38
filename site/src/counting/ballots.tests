import ./evidence { Counts }

const here = Seat { presence: :present }
const away = Seat { presence: :absent }
const maybe = Seat { presence: :unsure }
const opposed = Seat { presence: :present, mention: :named(:no) }

fn tally_of(yes: u16, no: u16) -> Tally { :counted(Counts { yes, no }) }

test "the rest voted yes when there are just enough of them" {
  reckoning = reckon([here, opposed, away, here], tally_of(2, 1))
  expect reckoning.ballots == [:deduced(:yes), :recorded(:no), :absent, :deduced(:yes)]
  expect reckoning.conflicts == []
}

test "one member too many, or one who may be there, leaves the rest unknown" {
  reckoning = reckon([here, opposed, each(here, maybe), here], tally_of(2, 1))
  expect reckoning.ballots == [:unknown, :recorded(:no), :unknown, :unknown]
  expect reckoning.conflicts == []
}

test "a member left over didn't vote only if the abstentions were counted" {
  expect reckon([opposed, here], tally_of(0, 1)).ballots[1] == :unknown
  complete = Tally.counted(Counts { yes: 0, no: 1, abstain: 0 })
  expect reckon([opposed, here], complete).ballots[1] == :deduced(:no_vote)
}

test "a unanimous vote speaks only for those known to be in the room" {
  expect reckon([here, maybe, away], :all_in_favor).ballots == [:deduced(:yes), :unknown, :absent]
  expect reckon([here, opposed], :all_in_favor).conflicts == [:too_many_named(:no, 1, 0)]
}

test "more names than the tally allows are flagged, and both are kept" {
  reckoning = reckon([opposed, opposed, here], tally_of(1, 1))
  expect reckoning.conflicts == [:too_many_named(:no, 2, 1)]
  expect reckoning.ballots == [:recorded(:no), :recorded(:no), :unknown]
}

test "more votes than members are flagged" {
  expect reckon([here, away], tally_of(2, 0)).conflicts == [:too_few_members(2, 1)]
}

test "an absent member who is named is flagged and not credited" {
  reckoning = reckon([Seat { ..opposed, presence: :absent }, here], tally_of(1, 1))
  expect reckoning.conflicts == [:named_while_absent(0)]
  expect reckoning.ballots == [:unknown, :unknown]
}
