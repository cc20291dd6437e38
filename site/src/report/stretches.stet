// Turns the rooms at each vote into a bar for each member.
import ../meeting/room { Place }
import ../meeting/votes { Vote }

// A run of votes, by their numbers, through which a member stayed in one place.
pub data Stretch { place: Place, first: Int, last: Int }

pub fn stretches_of(votes: [Vote], member: Int) -> List<Stretch> {
  votes.chunks_by(vote => vote.room.places[member]).map(run => Stretch {
    place: run[0].room.places[member],
    first: run[0].number,
    last: run[run.size - 1].number,
  })
}

pub fn Stretch.description(self) -> Text {
  votes = if @first == @last { "vote {@first}" } else { "votes {@first} to {@last}" }
  "{@place.whereabouts.label}: {votes}"
}
