// The minutes, with each sentence numbered and the recognized words marked.
import ../navigation
import ../reading/reading { Reading }
import ../report/highlights { runs_of }
import ../workspace

pub view MarkedMinutes() {
  <article class="minutes" aria-label="The minutes, as they were read">
    for _, readings in workspace.found.readings.group_by(reading => reading.sentence.paragraph) {
      <p>
        for reading in readings key reading.sentence.number {
          <MarkedSentence reading={reading}/> " "
        }
      </p>
    }
  </article>
}

view MarkedSentence(reading: Reading) {
  number = reading.sentence.number

  <span
    class="sentence"
    class.cited={navigation.cited == number}
    id="sentence-{number}"
    tabindex="-1"
  >
    <sup>"{number}"</sup>
    <MarkedWords reading={reading}/>
  </span>
}

pub view MarkedWords(reading: Reading) {
  for i, run in runs_of(reading) key i {
    if run.tone == :plain {
      {run.text}
    } else {
      <mark class="tone-{run.tone.name}">{run.text}</mark>
    }
  }
}
