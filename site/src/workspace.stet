// What the volunteer has entered, which is kept in the browser, and all that follows from it.
import json { Json }
import storage

import ./meeting/meeting { reconstruct }
import ./meeting/record { LosingOrder }
import ./sample
import ./text/phrases { Phrasebook }
import ./text/roster { parse_roster }

pub data Inputs {
  minutes: Text = "",
  roster_text: Text = "",
  phrasebook: Phrasebook = Phrasebook(),
  losing_order: LosingOrder = :unsettled,
}

pub Inputs is Json

live saved = storage.slot("minutes-to-votes", Inputs {
  minutes: sample.minutes,
  roster_text: sample.roster_text,
})

pub live inputs = @saved.value
pub live council = parse_roster(@inputs.roster_text)

pub live found =
  reconstruct(@inputs.minutes, @council.members, @inputs.phrasebook, @inputs.losing_order)
