import test_tabs { BrowserTab, css, open_tab }

import ../testing/desk { applause, exit_and_two_votes }
import ../testing/five { opening_on_fares }
import ../testing/page { edit_minutes, open_meeting, plain_words, reword }

with test_tabs

const minutes = "{opening_on_fares}{exit_and_two_votes}"
const corrected: List<Text> = ["Yes, deduced (3)", "No, recorded (1)", "Absent (1)"]
const uncorrected: List<Text> = ["No, recorded (1)", "Unknown (4)"]

fn open_corrected() -> BrowserTab {
  tab = open_meeting(exit_and_two_votes)
  reword(tab, 3, "Wu left.")
  tab
}

// Returns the second vote's ballots, and each entry's lines.
fn listed(tab: BrowserTab) -> (List<Text>, List<Text>) {
  tab.click(css("[role=tablist][aria-label=Sources] [role=tab]:last-child"))
  (tab.texts(css("#vote-2 dt")), tab.texts(css(".correction-entry > :is(blockquote, p)")))
}

fn in_effect(number: Int) -> (List<Text>, List<Text>) {
  (corrected, ["§{number} Councilor Wu exited the chamber.", "Correction: “Wu left.”"])
}

fn set_aside(cause: Str) -> (List<Text>, List<Text>) {
  (
    uncorrected,
    ["Councilor Wu exited the chamber.", "Correction: “Wu left.”", "Set aside. {cause}"],
  )
}

test "a correction follows its sentence, and is set aside until a change to that is undone" {
  set_time_limit(120s)
  tab = open_corrected()
  edit_minutes(tab, "Yuelan County Council\n{minutes}")
  expect listed(tab) == in_effect(4)

  edit_minutes(tab, minutes.replace("exited", "crossed"))
  expect tab.texts(css(".sentence.missed")) == ["3Councilor Wu crossed the chamber."]
  expect tab.is_visible("Corrections 1")
  expect listed(tab) == set_aside("Its sentence was changed or deleted.")

  edit_minutes(tab, "{minutes} Councilor Wu exited the chamber.")
  tab.reload()
  expect listed(tab)
    == set_aside("The number of sentences with just these words has changed, and is now 2.")

  edit_minutes(tab, minutes)
  expect listed(tab) == in_effect(3)
}

test "a correction is set aside while a phrase would have it refused" {
  set_time_limit(120s)
  tab = open_meeting("The motion won the day unanimously.")
  reword(tab, 3, "The motion passed unanimously.")
  tab.click("Phrases")
  tab.type(css("#phrases-failed"), "won the day")
  tab.press("enter")
  expect tab.texts(css("#vote-1 dt")) == ["No, deduced (5)"]
  expect listed(tab).1.last()
    == "Set aside. It would now be refused. The words change or drop a tally that was read in the original."

  tab.click("Phrases")
  tab.click("Reset the phrases")
  expect tab.texts(css("#vote-1 dt")) == ["Yes, deduced (5)"]
}

test "each correction can be changed or removed in the list" {
  set_time_limit(120s)
  tab = open_meeting(applause)
  reword(tab, 6, "Wu spoke.")
  reword(tab, 3, "Chen spoke.")
  tab.click("Corrections")
  tab.click("Change the correction of sentence 6")
  tab.type(plain_words, "Wu left.")
  expect tab.texts(css(".effect")) == ["1 ballot would change."]
  tab.click("Save the correction")
  expect tab.texts(css(".correction-entry b")) == ["“Chen spoke.”", "“Wu left.”"]
  expect tab.texts(css("#vote-2 dt")) == ["Yes, deduced (4)", "Absent (1)"]

  tab.click("Remove the correction of sentence 3")
  expect tab.texts(css(".correction-entry b")) == ["“Wu left.”"]
  tab.click("Remove the correction of sentence 6")
  expect tab.is_visible("There are no corrections")
}

test "a correction that's set aside can be changed or removed, under the same refusals" {
  set_time_limit(120s)
  tab = open_corrected()
  edit_minutes(tab, minutes.replace("exited", "crossed"))
  tab.click("Corrections 1")
  tab.click("Change the correction of “Councilor Wu exited the chamber.”")
  tab.type(plain_words, "It passed 4-0.")
  expect tab.is_disabled("Save the correction")
  tab.type(plain_words, "Wu walked out.")
  tab.click("Save the correction")
  expect tab.texts(css(".correction-entry b")) == ["“Wu walked out.”"]
  tab.click("Remove the correction of “Councilor Wu exited the chamber.”")
  expect tab.is_visible("There are no corrections")
}

test "new minutes clear the corrections, and Undo brings them back" {
  set_time_limit(120s)
  tab = open_corrected()
  match each(0..3) {
    0 => {
      tab.click("Load the sample")
      expect tab.texts(css(".totals dt")) == ["31 recorded", "27 deduced", "40 unknown", "6 absent"]
    }
    1 => tab.click("Paste new minutes")
    else => {
      tab.click("Edit")
      tab.add_file("minutes.txt", "text/plain", minutes.bytes)
      tab.type(css("input[type=file]"), "minutes.txt")
      expect tab.texts(css("#vote-2 dt")) == uncorrected
    }
  }

  expect listed(tab).1 == []
  tab.click("Undo")
  expect listed(tab) == in_effect(3)
}

test "corrections are cleared even if the minutes were deleted by hand, or are the sample's" {
  tab = open_tab("/")
  reword(tab, 1, "Wu left.")
  tab.click("Load the sample")
  expect tab.count(css(".correction")) == 0

  reword(tab, 1, "Wu left.")
  tab.click("Edit")
  tab.type("Text of the minutes", "")
  tab.click("Paste new minutes")
  expect listed(tab).1 == []
}

test "a correction that an Undo displaces can be had back" {
  tab = open_corrected()
  tab.click("Load the sample")
  reword(tab, 1, "Yang left.")
  tab.click("Undo")
  expect listed(tab) == in_effect(3)
  tab.click("Undo")
  expect tab.texts(css(".correction-entry b")) == ["“Yang left.”"]
}

test "the page outlasts its corrected votes and members, whichever stage is showing" {
  set_time_limit(120s)
  tab = open_corrected()
  tab.click(each("Motions", "Voting table", "Export"))
  tab.click(css("#sentence-6"))
  other = open_tab("/")
  other.click("Roster")
  other.type("Members, one to a line", "Wu Tsung-han")
  edit_minutes(other, "Councilor Wu exited the chamber. It passed.")
  expect tab.texts(css("#sentence-1"))
    == ["1Councilor Wu exited the chamber. Corrected: “Wu left.”"]
  other.click("Corrections")
  other.click("Remove the correction of sentence 1")
  expect tab.count(css(".correction")) == 0 and tab.count(css(".corrected")) == 0
}

test "random use never breaks a page that has corrections" {
  set_time_limit(120s)
  tab = open_corrected()
  tab.click("Corrections")
  tab.run_random_steps(40)
}
