// A list of names gives the same votes and flags, whether it's on one line or several.
import ./five { answers, five, meeting_on_fares }
import ./meeting { Meeting, reconstruct }

fn cites_name(meeting: Meeting, member: Int) -> Bool {
  meeting.sentence_text(meeting.votes[0].citations(member)[0]).contains(five[member].name)
}

test "each line of a list is read, and cited" {
  (first, second) = each(("", ""), ("- ", "- "), ("1. ", "2. "))
  meeting = meeting_on_fares("""
    The motion passed three to two, with these members opposed:
    {first}Tsai Ya-ting
    {second}Wu Tsung-han
    """)
  expect answers(meeting) == ("yyyNN", []) and cites_name(meeting, 3) and cites_name(meeting, 4)
}

test "a list ends at the first line that holds anything but names" {
  minutes = """
    Present:
    Lin Mei-hua
    Chen Kuan-yu
    Huang Chih-wei
    Tsai Ya-ting
    Absent:
    Wu Tsung-han
    Motion 1: Bus fares
    The motion passed 3-1.
    Noes:
    1. Tsai Ya-ting
    Councilor Lin thanked the staff.
    """
  expect answers(reconstruct(minutes, five)) == ("yyyN-", [])
}
