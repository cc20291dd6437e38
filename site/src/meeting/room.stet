// Tracks who is in the room.
import ../counting/evidence { Presence }

// A member is `unconfirmed` once the minutes have said something that may have taken them out. That
// costs only their own deduction, while a member who is `in_question` holds back everyone's.
pub table Whereabouts | label: Str                 | presence: Presence {
  inside              | "In the room"              | :present
  chairing            | "In the chair, not voting" | :present
  outside             | "Absent"                   | :absent
  in_question         | "Unclear"                  | :unsure
  unconfirmed         | "No longer known"          | :unsure
  unstated            | "Not mentioned"            | :unsure
}

// `untimed` is for an arrival or a departure that's noted apart from the order of events.
pub table Change  | label: Str {
  present         | "Present"
  absent          | "Absent"
  arrived         | "Arrived"
  left            | "Left"
  chair           | "In the chair"
  silent_chair    | "In the chair, not voting"
  all_present     | "Present"
  others_present  | "Present"
  not_all_present | "Not everyone is present"
  maybe_arrived   | "May have arrived"
  maybe_left      | "May have left"
  untimed         | "Came or went, at no clear point"
  unread          | "Named in an underlined sentence"
  voted           | "Named as voting"
  absence_ended   | "Absent for one vote, and then unknown"
}

pub table uncertain(change: Change) -> Change {
  :absent or :left or :maybe_left => :maybe_left
  :untimed                        => :untimed
  _                               => :maybe_arrived
}

table after_change(change: Change, before: Whereabouts) -> Whereabouts {
  :absent or :left               | _                     => :outside
  :silent_chair                  | _                     => :chairing
  :present                       | :chairing             => :chairing
  :present or :arrived or :chair | _                     => :inside
  :all_present                   | :unstated             => :inside
  :maybe_arrived                 | :outside or :unstated => :in_question
  :maybe_left                    | :outside              => :outside
  :maybe_left or :untimed        | _                     => :in_question
  :unread                        | :inside               => :unconfirmed
  :absence_ended                 | :outside              => :unconfirmed
  :voted                         | :unconfirmed          => :inside
  _                              | _                     => before
}

// `sentence` is the one that put the member there.
pub data Place { whereabouts: Whereabouts = :unstated, sentence: Int? = none }

// There's a place for each member of the roster.
pub type Room { pub readonly places: List<Place> }
  // Whatever is known of a member has a sentence to cite.
  claim every place in @places { place.whereabouts == :unstated or place.sentence is not none }

pub fn Room.new(member_count: Size) -> Room { Room { places: List.filled(member_count, Place {}) } }

pub fn Room.presence(self, member: Int) -> Presence { @places[member].whereabouts.presence }

pub spec fn Room.is_in_question(self) -> Bool {
  any place in @places { place.whereabouts == :in_question }
}

pub fn Room.count(self, presence: Presence) -> Int {
  @places.count(place => place.whereabouts.presence == presence)
}

pub fn Room.apply(edit self, change: Change, member: Int, sentence: Int) {
  require 0 <= member < @places.size
  claim if change is :absent | :left { @presence(member) == :absent }
  claim if change is :present | :arrived { @presence(member) == :present }

  // Neither a guess nor a remark about everyone puts an absent member back in the room.
  claim if old @presence(member) == :absent and @presence(member) == :present {
    change is :present | :arrived | :chair | :silent_chair
  }

  // An underlined sentence marks nobody absent, and changes nothing for the absent or a silent
  // chair.
  spec before = old @places[member].whereabouts
  claim if change == :unread {
    @places[member].whereabouts == if before == :inside { :unconfirmed } else { before }
  }

  // Its doubt lasts until the member is placed again, or named as voting.
  claim if before == :unconfirmed and @presence(member) == :present {
    change is :present | :arrived | :chair | :silent_chair | :voted
  }

  claim @places[member] == old @places[member] or @places[member].sentence == sentence
  claim @places.size == old @places.size
  claim every other, place in old @places { other == member or @places[other] == place }

  whereabouts = after_change(change, @places[member].whereabouts)
  if whereabouts != @places[member].whereabouts {
    @places[member] = Place { whereabouts, sentence }
  }
}

// Whoever was chairing without a vote may vote again once someone else has the chair.
pub fn Room.relieve_chair(edit self) {
  for edit place in @places {
    if place.whereabouts == :chairing { place.whereabouts = :inside }
  }
}

// Whether so many could be present, or absent. Councils differ over whether the chair is counted.
pub fn Room.allows_headcount(self, presence: Presence, headcount: Int) -> Bool {
  chairs = if presence == :present {
    @places.count(place => place.whereabouts == :chairing)
  } else {
    0
  }

  @count(presence) - chairs <= headcount <= @count(presence) + @count(:unsure)
}
