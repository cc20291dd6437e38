// The minutes, with each sentence numbered and the recognized words marked.
import icons { Icon }

import ../navigation
import ../reading/reading { Reading }
import ../report/highlights { runs_of }
import ../workspace
import ./inspector { Inspector }

pub view MarkedMinutes() {
  var inspected: Int? = none
  live paragraphs = workspace.found.readings.group_by(reading => reading.sentence.paragraph)

  <article class="minutes" aria-label="The minutes, as they were read">
    for _, readings in @paragraphs {
      <p>
        for reading in readings key reading.sentence.number {
          <MarkedSentence reading={reading} on.open={@inspected = reading.sentence.number}/> " "
        }
      </p>
    }
  </article>
  if @inspected is some(number) and workspace.found.readings.get(number - 1) is some(reading) {
    <Inspector reading={reading} on.close={@inspected = none}/>
  }
}

// A real button can't wrap over several lines of a paragraph.
view MarkedSentence(reading: Reading, on.open) {
  number = reading.sentence.number

  <span
    class="sentence"
    class.cited={navigation.cited == number}
    class.missed={reading.is_underlined}
    class.has-flag={workspace.found.flags.any(flag => flag.sentence == number)}
    id="sentence-{number}"
    role="button"
    tabindex="0"
    on.click={on.open()}
    on.keydown.enter.prevent={on.open()}
    on.keydown.space.prevent={on.open()}
  >
    <sup>"{number}"</sup>
    <MarkedWords reading={reading}/>
  </span>
}

// A corrected sentence is quoted as it was pasted, and the marks go on its correction.
pub view MarkedWords(reading: Reading) {
  if reading.correction is none {
    <Runs reading={reading}/>
  } else {
    {reading.sentence.text} <ReadAs reading={reading}/>
  }
}

// Follows any quotation of a sentence, and draws nothing unless that's corrected.
pub view ReadAs(reading: Reading) {
  meaning = reading.correction else return

  " "
  <span class="correction">
    <Icon name={icons.pencil}/>
    if meaning == :nothing {
      "Corrected: means nothing"
    } else {
      "Corrected: “" <Runs reading={reading}/> "”"
    }
  </span>
}

view Runs(reading: Reading) {
  for i, run in runs_of(reading) key i {
    if run.tone == :plain {
      {run.text}
    } else {
      <mark class="tone-{run.tone.name}">{run.text}</mark>
    }
  }
}
