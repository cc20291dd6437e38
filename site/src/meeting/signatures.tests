// A signature under a list is no part of it.
import ./five { marked }
import ./party_votes { party_meeting }

test "the Speaker's signature doesn't vote" {
  noes = each("Noes: Tsai, Wu", "Noes:\nTsai\nWu")
  expect marked(party_meeting("The motion passed.\n{noes}\n\nSpeaker Lin Mei-hua"))
    == ("???NN", [], [5])
}
