# Council Minutes to Votes

This web page turns narrative council minutes, in English, into a voting table. Minutes often say only that "the motion passed nine to two, with Councilors Wu and Chang opposed". From that, and from who came and went, the page works out each member's vote and cites the sentence behind it.

It has no server, and what you paste stays in your browser. It's written in Stet, whose pages are experimental, and its sample council is invented.

The page goes by phrases and a few rules of word order, and doesn't understand English. Before you publish a table, read the [limits that can give a wrong vote with no flag](#limits-that-can-give-a-wrong-vote-with-no-flag).

## From minutes to an export

1. Run `stet run --watch` in this folder, and open http://127.0.0.1:8080.
2. Click **Paste new minutes**, paste one meeting, and click **Done**.

   ```
   All members were present.
   Motion 1: Bus fares
   The motion passed 4-1, with Councilor Wu opposed.
   Motion 2: Parks
   Councilor Tsai left the chamber.
   The motion passed 2-1, with Councilor Huang opposed.
   ```

3. Click **Roster**, and list the whole council, each with their party.

   ```
   Lin Mei-hua | Harbor Alliance
   Chen Kuan-yu | Harbor Alliance
   Huang Chih-wei | Independent
   Tsai Ya-ting | Hill Towns
   Wu Tsung-han | Hill Towns
   ```

4. Check the result under **Attendance** and **Motions**. **Flags** lists whatever looks wrong, and here has nothing. Each cell of the **Voting table** opens its evidence. On a phone, that table leaves out Party.
5. Click **Export**, and then **Download CSV** or **Download JSON**. The file has a row for each member in each vote, with these answers:

   | Member | Motion 1 | Motion 2 |
   |-|-|-|
   | Lin Mei-hua | yes, deduced | unknown |
   | Chen Kuan-yu | yes, deduced | unknown |
   | Huang Chih-wei | yes, deduced | no, recorded |
   | Tsai Ya-ting | yes, deduced | absent, recorded |
   | Wu Tsung-han | no, recorded | unknown |

Wu's No is **recorded**, because the minutes name him. The four Yeses are **deduced**, because nobody else could have cast them. In Motion 2, any two of Lin, Chen and Wu could have voted Yes, so all three are **unknown**.

If a sentence was misread, click it under **Minutes**. You can see how it was read, correct that, or teach the page a phrase from it. **Corrections** and **Phrases** have the lists.

## What is proved, and what is only tested

The reasoning is proved, for every input. Given the attendance, the names and the numbers that were read:

- A vote is deduced only when they leave one possibility.
- Nobody who is counted as out of the room is credited with a vote.
- Numbers that contradict the names or the attendance are flagged, and are never adjusted to fit.
- The export has one row for each member in each vote, and each row cites a sentence.

The reading is only tested. That means finding the names, numbers and parties, the vote that each belongs to, and who was in the room for it. So a misread sentence or a mistaken correction can still give a wrong vote with no flag, and numbers that were missed are compared with nothing. Drawing the page and writing the files are only tested too. [The checks in full](#the-checks-in-full) has the exact statements.

## The rules

### Terms

- A **question** is anything that the council votes on, such as a motion or an amendment.
- A **tally** is a vote's numbers, and a **ballot** is what one member did in that vote. A ballot's **basis** is recorded, deduced or unknown.
- A **roll** is a "Present:" list, or a sentence that names several members as present. A **headcount** only gives their number.
- A **flag** marks a sentence for you to look at, and is of three kinds. A **contradiction** or an **unclear** flag stops all deduction in its vote until it's mended, and a **note** doesn't. "Flagged" by itself means one of the first two. An unknown or shared name, a wrong headcount and an unclear order of events are all flagged.
- A **hint** is a vote that's mentioned but recorded for nobody. It gives no ballot, but a vote that has no room for it is flagged.
- **Debate** is a meeting's everyday business, such as speaking or seconding. To **stand aside** is to abstain, to recuse oneself or not to vote.
- A sentence is **underlined** if it names a member or a party and gave the page nothing, since it may hide a departure. One that reports speech or is only debate isn't.
- A member is **in doubt** once they may have gone, which the page shows as "No longer known". "Unanimously" then gives them no vote, and a note cites the sentence. The others' votes are still deduced, and so is theirs where a tally leaves one possibility.
- A **silent chair** is a member who presides without a vote.

### Names and lists

- **A sentence is read alike whichever member it names,** in full or by a family name that's theirs alone. The length of a name doesn't decide whether a line is taken for wrapped text.
- **A few words are known without being listed under Phrases,** unless you give them another meaning there. They include the words of debate and of standing aside. "One absence" is "one member absent", a blank ballot is someone not voting, and "Chief Whip Wu" is the member.
- **A description or a reason drops nobody from a list** of absences, departures or votes. A member's own party is a part of their name, as in "independent Councilor Huang" or "Tsai, of Hill Towns". A description may be in round or square brackets, and a slash between names is a comma. After a label such as "Absent:" or "Noes:", each name may have a short reason, as in "Tsai, on sick leave; Wu, abroad".
- **A member whom a list loses is flagged,** as Tsai is in "Tsai, a nurse, and Wu left". Under a label, that's any member who is given nothing and isn't debating or moving. In running text, it leaves out one who has a verb of their own, or is the object of another word.
- **A list with a name on each line reads as it would on one line,** and is shown and cited that way, without its bullets or numbers. It follows a colon, and ends at the first line that holds anything but names, or one name and its reason. A blank line or words in brackets don't end it. Unknown capitalized words in it are flagged as a name that isn't on the roster, unless they look like a heading such as "New Business".
- **A signature ends a list, and is underlined.** That's a name with an office such as "Speaker", after a blank line. It leaves out one with a bullet like the names above it, and the first name of a roll or of a double-spaced list.
- **A member who follows "except" isn't given what the sentence says of the rest.** The same goes for "with the exception of", "apart from", "other than" and the like. After "All members were present", they're absent. An exception to a vote, as in "Everyone but Wu voted for it", is flagged as unclear.

### Who is in the room

Apart from the cases below, events are taken in the order in which they're written.

- **An absent member stays out** until the minutes bring them back, or the meeting is adjourned.
- **Named members who leave together are all absent,** as in "Wu left, followed by Tsai", "left with Tsai" or "as did Tsai". Arrivals, absences and named votes are read the same way. An official's own departure changes nothing.
  - Any other member who is named after a departure in its sentence, as in "left after a word with Tsai", is flagged unless the sentence gives them something else to do. That lasts until the minutes place them again by name.
  - Tsai is taken to have stayed, with no flag, in "After a word with Tsai, Wu left" and "The Mayor left after answering Tsai". So is a member who is named only after the sentence has gone on to a result. "Tsai followed" in a sentence of its own is underlined.
- **A group's departure, absence or boycott flags every member,** as a departure by two unnamed members does, since the roster's parties aren't used to guess who went. A group is known by a word such as "caucus", "party", "bloc" or "the opposition", or by a party's name on the roster. Its boycott also holds back a vote in the sentence before. One member's boycott is only underlined.
- **An absence that's written with a vote, or in the next sentence, counts for that vote,** unless it plainly begins later, as with "after the vote" or "for the rest of the meeting". It's flagged if someone only speaks of it, or its timing is unclear. Several such lines in a row all count, and an empty one such as "Noes:", "Noes: -" or "Noes: N/A" is passed over. An absence from an earlier motion by its number, from "both votes", or after the adjournment is a hint on those votes.
- **"Absent for this vote" ends with that vote,** and so does "during the vote". "For this item" or "for Motion 2" ends with that motion's own vote. The member is then in doubt, unless they were already out, in which case they stay out.
- **A later "All members were present" is a fresh roll call.** It ends what's left of a group's walkout, an underlined sentence or an absence for one vote. A member who is absent or flagged by name stays so.
  - "All other members were present" does the same, and so places everyone who isn't recorded as absent. It leaves out whoever its own sentence or the one before cast doubt on, as in "Wu sent word that he was ill" or "The opposition walked out".
  - "All members of the caucus were present" places nobody. Nor does "Not all members were present", which is flagged if everyone was thought to be there.
- **A second "Present:" list that leaves out someone in the room is flagged** until the minutes account for them. A list with only new names, such as a second party's, adds to the roll.
- **A member who is both absent and present is flagged,** in one clause or on "Present:" directly under "Absent:".
- **The arrival of a member who was thought to be in the room is flagged** on each vote since they were placed there, because an opening roll often lists the latecomers too. To mend it, except them from that roll. An underlined sentence explains a later "returned" or "rejoined", but no other arrival.
- **The chair votes** like any member, unless the minutes say something like "presided without a vote". If your chair never votes, add "presided" to "Chairs without voting" under Phrases. If a silent chair isn't clearly named, as with "the Speaker", or has left and come back, each unanimous vote is flagged until a named member takes the chair. So is a tally that has everyone voting.

### Times

- **What happened "last year" or "at the last meeting" is no record of this one.** Such a result is passed over, and such a presence, absence or vote is flagged. So is a presence elsewhere, or one with a limit, as in "Wu (from 10:30)".
- **A vote whose time contradicts its place is flagged as unclear,** and events are never reordered. That takes a time in the result's sentence, and one on a member's arrival or departure at the same meeting. Without "a.m." or "p.m.", 1:00 to 6:59 is afternoon, and other times are as written. Equal times contradict nothing.
- **A vote whose figures have an arrival or a departure between them is flagged.**

### Underlined sentences and debate

- **An underlined sentence puts the members whom it names in doubt,** until the minutes place them again or name them as voting or abstaining. Being named in a vote that was taken before the sentence doesn't end the doubt.
  - It also covers a vote in the sentence just before it. Underlined lines with no verb or no full stop, one after another, all reach the vote above them, since they may be the rest of its list.
  - One that names a party on the roster, or a part of one, puts all of its members in doubt. That ends for each as it would by name, or when the party votes. A party that only describes a member, as in "Hill Towns Councilor Wu stormed out", puts nobody else in doubt.
  - An absent member stays absent, and a silent chair stays silent. If that chair is relieved, the doubt takes effect.
  - A headcount may have a member in doubt in or out. If it has them out, or a second roll leaves them off, that's a hint on the vote beside it.
  - A harmless sentence, such as "Chen applauded", costs the same until you mark it as meaning nothing, or add its words to that list under Phrases.
- **Debate isn't underlined, places nobody and ends no doubt,** since an absent member can co-sign a motion. Debate is just this:
  - A member spoke, thanked, questioned, presented, seconded, suggested, commented, criticized or criticised, recommended, inquired, interpellated, pointed out, called for, expressed concern or raised a point of order. "Seconded by Chen" counts.
  - Someone answered a member, or replied to one.
  - A member called the meeting to order, or put a question to a vote. "Was called to order by Lin" counts.
  - A line lists a motion's proposers, sponsors, co-sponsors, co-signers or seconders after a colon. The names may be on lines of their own.
- **A sentence of debate is still underlined if a member also does something else in it.** That includes a deed after "criticized … for", whoever did it, as in "for walking out" or "for her early exit". "For the delay" is only debate.

### What someone says

- **What a member says gives no vote and no result,** and a vote that's spoken of is a hint, as in "The Speaker noted that Wu abstained". That covers what follows "said" or the like, and a **remark**. A remark follows a verb of debate, "saying", "according to Lin", or any other verb of a member's with "that", as in "Lin claimed that". "Seconded", "presented", "put" and "called for a vote" open none, and nor do "announced", "declared", "confirmed", "reported" or "ruled".
  - A remark that only gives a topic, as in "criticized the plan", ends at the next comma or "and", unless "which" or "who" goes on with it. "Spoke for the motion, which passed 4-1" is still a result, and "which failed to cover students" is none.
  - After "that", or once it tells of a vote or a result, a remark runs to a semicolon or the end of the sentence. So the result is lost in "Lin pointed out that fares were high, and the motion passed", and the motion is noted as having none. It's kept in "After Lin pointed out that fares were high, the motion passed".
  - A remark ends where the speaker does something else, as in "and voted against it". That vote is flagged if it may be another member's, as in "Lin said that Wu objected and voted against".
- **What's said of who is there places nobody,** after "said" or a verb of debate, as in "Lin inquired whether Wu was present". A member whom it would move is flagged.
- **A result that the chair "said", "noted", "stated" or "pointed out" is a result.** The chair is the member who last took the chair, or else "the Speaker" or "the Chair". From anyone else it's no result, and nor is the chair's mention of a vote that's over.

### Results, tallies and hints

- **A tally may follow what was approved,** as in "approved the budget 3-2". There's none in "approved Article 3-2" or "for 2-3 years". "Three votes against two" is three to two.
- **A count is the part, and not the whole,** in "four of the five members". "At least three" is no count.
- **"Failed seven to four" is flagged** until you choose a reading under Phrases, since a motion that needs two thirds can fail with a majority.
- **"Unanimously" is a tally.** It means that everyone known to be in the room voted alike, apart from those named as abstaining or not voting. "Without objection" counts nobody. If your council uses "unanimously" loosely, add it to "No vote was counted" under Phrases.
  - It's no tally in "almost unanimously", "did not pass unanimously" or "for lack of a unanimous vote". Beside a count, it only says that nobody was on the other side, but "with no abstentions" or "with none opposed" takes nothing from it.
  - A member who is named in its sentence and given nothing, as in "In Wu's absence", is flagged. A mover or a seconder isn't.
  - A recusal from a motion may cover its amendments, so a unanimous vote on one is flagged unless it accounts for that member.
- **Too few names are a contradiction** in a list such as "Noes: …". That takes a list from which some member gets their vote, and includes a unanimous vote whose "Ayes: …" leaves out someone in the room. In running text they're only a note.
- **"Dissenting" and "dissented" record no vote on a question that failed,** since clerks use them for either side. The sentence is flagged as unclear, even where the tally would show which side was meant. That covers a count such as "one dissenting" too.
  - When the question passed, they mean No. If no result is stated, they mean No unless the tally is like 1-4 or 2-2. "Opposed" and "against" always mean No.
  - "Wu dissented", before any result, flags the coming vote as unclear. If it stands apart from a result and no question is open, it flags that last vote.
- **A vote with no name is a hint,** as in "the Speaker voted against", "an abstention" or "one not voting". So is one on "all items" or "the next item", which is tried against every vote.
- **A promise to stand aside is a hint of someone not voting.** The words are "would" or "will" with "recuse", "not vote", "not be voting", or "not take part" or "not participate" in the vote. "Would not vote for it" and "would vote against it" are only opinions.
  - Before a vote, a word of standing aside lasts until the motion is decided. Just after one, a promise or "would abstain" is tried against that vote. It goes on to later ones if the motion is still undecided, or if it gives the number of a motion that's to come.
  - A party's promise is a hint that one of its members stood aside. From a part of a party, or from "the opposition", it may be anyone.

### Which question a vote is on

- **A vote with no number is on the motion that has the floor.** A motion gets the floor from a heading such as "Motion 2: Roads" or "Motion 2 (Roads)", or when the council "took up", "turned to" or "returned to" it by number. One that's referred or tabled is undecided, and keeps the floor until another gets it.
- **The first move under a heading is that same motion,** unless it has been referred or tabled. It's then a new one, unless it only moves "the motion" or "to adopt it".
- **A number means the question with the same noun,** or else any with that number, even one that's decided. A heading "Proposal 1" isn't the earlier "Item 1".
- **Names that stand apart from a decided vote stay with it,** unless the next motion has no number. Then they may be under a heading that wasn't recognized, so both votes are flagged. To mend it, add a line such as "Motion 2".
- **Adopting the agenda or the minutes is a question of its own,** whether or not it's moved. It leaves the motion on the floor undecided, unless that motion's title names them.
- **A vote to postpone or refer a motion is a procedural question of its own,** so "agreed to" passes a motion only if that's what was agreed to. A motion for a roll call or to withdraw the motion is procedural too, and so is a request for any of these once "the request" has a result.
- **A result that a sentence gives to a committee is no vote of the council,** and leaves the motion undecided. The sentence has to say "committee", "subcommittee", "panel" or "commission", and give it the result. "Was reviewed in committee and passed" counts as the council's, and so does the council's own vote on a committee's report or on a referral.
  - Names and figures that directly follow a committee's result are taken for the committee's, until the council or another result is mentioned. An abstention there might be from either vote, so it's flagged.
  - In the minutes of a committee's own meeting, "The committee approved it" gives no vote, and the motion is noted as having no result. "The motion passed" counts there as anywhere. To get all of its votes, list its members as the roster, and replace "committee" with "council" in the text.

### A party's vote

When the minutes say that a party voted for, voted against or abstained, as in "passed 3-2, with the Hill Towns caucus opposed", the members whom the roster lists in it get that vote. It's recorded, and cites that sentence. The evidence says that the minutes name their party, and not them. The others' votes are deduced as usual, and a tally that disagrees is flagged.

- **A party is known by its whole name on the roster.** "The" may come before it, and "caucus", "party", "bloc", "members" or "councilors" after it. "Independent" and "Independents" are no party, and nor is a filler such as "None" or "N/A". A name that's in lower case, or is also a member's or a phrase, needs one of those words after it.
- **It can stand wherever a member's name would record a vote:** in running text, in a list such as "Noes:", beside members or other parties, and in a correction. In a list it may have a line of its own, but one that's directly over a member of its own is taken for a heading.
- **Part of a party gives nobody a vote,** as with "some", "most", "members of", a number, "except" or "the caucus leader". Nor does "the opposition", a party that isn't on the roster, or the party in "Hill Towns Councilor Wu", "Wu (Hill Towns)" or "Noes: Wu, Hill Towns". Those are read by the rules above, and so are a party's walkout, its debate and its "did not vote".
- **A party's vote passes over these members.** If none of its members could have cast it, that's flagged.
  - One who is given a vote by name on the same question keeps that one, whichever is written first. That includes "did not vote" and a recusal.
  - One who is absent, or is a silent chair, stays so with no flag.
  - One whom the minutes single out as perhaps not there or not voting doesn't get it, as in "with Wu absent due to illness" or "Wu said he would not vote". That takes a flag on that vote about them by name, or a hint that's theirs alone.
  - One who is left off a roll, first arrives later in the meeting, or is in doubt from an underlined sentence that names them or from an absence for one vote, gets a note instead. The roll may come before the vote, or be a "Present:" list directly under it. If that leaves a list such as "Noes:" short, it's flagged as unclear, and not as a contradiction.
- **A member who was never placed in the room gets their party's vote** if there was no roll, or if they were left off one and have since been named as voting. A note says so if others in the party were placed there. "Unanimously" still gives them no vote.
- **A party's vote ends the doubt from an underlined sentence about the party,** and no other.

### Corrections

In a sentence's dialog, type one plain sentence to be read in its place, under all the rules above, or mark it as meaning nothing. Under "Worth a second look" that takes one click. The dialog first shows how your words would be read, and how many ballots would change. The minutes, the sentence numbers and the quotations stay as pasted, and the correction is shown beside them.

- **Plain words are refused** if they're blank or more than one sentence, change or drop a tally that was read in the original, give a tally with a number that the original lacks, or make a vote unanimous where the original doesn't. Any sentence may be marked as meaning nothing.
  - A tally may be reworded, so long as each side keeps its number. "Unanimously" has to stay, and so does its side.
  - A count that only repeats the vote's tally may give way to the names of just as many members. So after "It passed 3-1", "One member voted against" may become "Wu voted against". Any other count has to stay, as in "Noes (1): Wu".
  - The original has a number wherever it's written, in digits or words, as in "3:2". It's unanimous if it says so outright, and not in "almost unanimously" or "by unanimous consent".
- **Each vote is compared with its match,** which is the same vote as the minutes, roster and phrases give it with no corrections. Votes are matched by their result's sentence, or failing that by any sentence that was read as a part of them. Several results in one sentence are told apart by their questions, and no vote is matched twice.
- **A ballot is marked as corrected** exactly when its vote or basis differs from the match's, or there's no match. Its evidence says what it would have been.
- **What corrections remove is noted.** A contradiction stays on its vote as a note, and a vote that's gone gets a note under Flags.
- **A question that's only known from its result has that sentence as its title,** in the council's words. A heading or a motion that you write gives its own title.
- **A correction follows its sentence** when you edit the minutes, and identical sentences are told apart by their order. It's set aside if its sentence is changed or deleted, if the number of identical ones changes, or if it would now be refused. It's then listed as set aside, and has no effect until the cause is undone.

### The export and Undo

- **An absence is exported** as the vote "absent", with the basis "recorded".
- **Both exports end with two columns on corrections.** `uncorrected` is empty for an unmarked ballot, and otherwise reads like "unknown", "yes, deduced", "absent, recorded" or "no such vote". `corrections` has an entry such as `3: “Wu left.”` or `6: means nothing` for each corrected sentence that the ballot or its vote's flags cite, with or without corrections.
- **Undo is offered for ten seconds** after you clear the minutes, open a file, load the sample or reset the phrases. The first three also clear the corrections, and Undo brings them back. If your roster was replaced, the offer stays until you dismiss it or reload, or until you type something and replace that too. An Undo that displaces later typing can itself be undone.

## Limits that can give a wrong vote with no flag

A correction or an edit to the minutes mends most of these.

### Who was there

- Unknown words are only caught in a sentence that names a member or a party on the roster, gave nothing else and reports no speech. "Wu said it was a farce and exited", "Wu stormed out in protest against the motion", "The opposition stormed out" and "He exited" aren't underlined, and nor is "Wu (sick leave)" on a roll. An underlined sentence reaches no vote further back than the sentence before it.
- A name that isn't quite the roster's is missed if its verb is unknown too, as in "Councilman Wu exited". A title can hide a member, as in "Caucus Secretary-General Wu left". Other spellings don't count when a family name is shared.
- "Mr. Wu", "Dr. Wu" and "Former Councilor Wu" are the member Wu, and "arrived at the hospital" is an arrival, so each can put an absent member in the room. The "May" of a date may be taken for a member May.
- What a member "stated" of who is there is taken for the record. "Lin stated that Wu had left" marks Wu absent, though with "said" or "pointed out" it's flagged.
- Someone who is only mentioned just before the subject may share its deed, as in "After thanking Wu, Tsai left".
- Unnamed members beside a named one are dropped, as in "Absent: Wu and two others" or "Wu et al."
- A roll or a headcount marks nobody absent, so a tally of five after "Present (4): …" gives the fifth member a vote.
- "Adjourned until 2 p.m." ends the meeting, and so forgets who is absent and who is a silent chair.
- An absence doesn't reach a vote if another sentence, or a page number, stands between them.
- Events are taken in their written order, even in "When Wu returned, the motion had already passed". A vote's time is only read from the sentence with its result or its tally.
- Only "criticized … for" is searched for a deed, so "Wu thanked Tsai for leaving" is debate.
- Other words for standing aside aren't read, as in "Wu asked to recuse himself" or "Wu said he could not vote". A promise that directly follows a decided motion is only tried against that vote, unless it gives the next one's number.

### Who voted, and how

- Speech is taken for the record if its verb comes after it, is "announced" or the like, or is missing, as in "Lin: Wu voted against". So is whatever follows a semicolon or a full stop in it, even inside quotation marks.
- A party's vote goes to all of its members in spite of "but Wu supported it", "though not Wu", "in Wu's absence" or an exception in the next sentence. It does so after a part of the party has walked out, too.
- A party gets a vote in "Hill Towns (HT) Councilor Wu abstained" and "Abstentions: Hill Towns (part)", and as a heading that follows a list of votes.
- Members may be deduced onto a side whose list gives nobody a vote, such as "Ayes: the Speaker".
- A tally is lost before some words, as in "4-1 without debate", and in "tied 2-2". Names that contradict it then aren't flagged.
- A vote "to reject" a motion is shown as a vote on the motion, so its result and ballots are reversed. So is a ballot in "voted for its rejection" or "against postponing it".
- On the roster, a spreadsheet's header row becomes a member unless it begins with "Name", and a row whose first cell is empty or like "1." is dropped. Two members with the same romanized name count as one.

### Which question it was

- Two amendments can get each other's votes, unless they're named by number or as "Wu's amendment".
- Other words don't move the floor or open a procedural question, as in "Motion 2, Roads", "took up the next motion" or "the roll-call motion". The vote is then shown on the motion before.
- "Motion carried." after a result adds a vote that never took place. "Motions 1 and 2 passed" counts for Motion 2 alone, and "Proposal No. 113-05" is shown as Motion 113.

## Limits that lose a deduction, or mislead in other ways

- Other words for a whole party give nobody a vote, as in "the entire Hill Towns caucus", "all Hill Towns members" or a short form such as "DPP" that isn't the roster's. A correction mends these.
- A party's move isn't read. "The Harbor Alliance caucus moved to cut fares" is underlined, and so puts its members in doubt.
- "The Hill Towns caucus returned" places nobody. Correct it to name the members.
- "Stated", "requested" and "announced" stay underlined, since what follows them is too often a departure.
- Where a topic looks like a deed, as in "spoke on housing, parking and roads", the sentence may stay underlined.
- A result is lost after a sentence that ends in "Plan B." or "Main St.", and its motion is noted as having none.
- A tally that was read wrongly can't be corrected. Mark its sentence as meaning nothing, or edit the minutes.
- Under Attendance, a narrow bar can cut "§119" to "§11".
- A reload ends Undo, so work that "Load the sample" replaced is then gone.

## The checks in full

### Proved

The proofs start from what was read, and end at the ballots, flags and rows. They say nothing of a call that stops with an error. Within those bounds, these rules hold for every vote, with corrections or without.

A **way of voting** gives each member a choice that fits the attendance, the names and the tally. A member who is present may have cast no vote, unless the vote was unanimous, and hints play no part. A member is **named** with a vote if the minutes give it to them by name, or if they have it through their party.

**Ballots**

- A vote is deduced only when there is a way of voting, and in every such way that member voted as deduced.
- Nobody is deduced onto a side that has its own list, such as "Ayes:". That's proved only where some member gets their vote from the list. It leaves out "Ayes: the Speaker", and a list with only a party whose members all have a vote by name or are passed over.
- A tally in numbers gives nobody a deduced vote unless it has room for each hint. Each hint is tried by itself, and an absent member counts as not voting. A vote with no room for one is flagged as unclear, and not as a contradiction. Finding the hints is only tested.
- Nobody who is counted as out of the room for a vote is credited with one, even if they're named as voting. They're shown as absent unless they're so named, and nobody else is shown as absent.
- A member's vote is recorded exactly when they're named with it and no other, and aren't absent. A silent chair who isn't named is recorded as not voting.
- A party's vote goes only to members whom the roster lists in it. A blank, "Independent" and "Independents" are no party.
- A party's vote never goes to a member who has a vote by name, is absent or is a silent chair, and they stay as they were. Nor does it go to one who was found to be off the roll, a latecomer or in doubt by name. Finding those, and that the party's other members get it, is only tested.

**Tallies and flags**

- A tally is never adjusted. Each side has the first number that was read for it, whatever the names say. A later number that differs is flagged, and so is a score that could be read either way round. The sides are swapped only by your choice under Phrases.
- A vote that has no way of voting is flagged as a contradiction. One that has a way is never said to conflict with its names or attendance, though it may be flagged for something else, such as a short list.
- A contradiction or an unclear flag stops all deduction in its vote, and a note doesn't. Each of a vote's flags is also listed under Flags.
- A vote whose time contradicts its written place among the arrivals and departures of its meeting is flagged. Reading the times, and the event that each belongs to, is only tested.

**Attendance and motions**

- Whoever is read as absent or leaving is put out of the room. Neither an unclear arrival nor "all members were present" marks them present again.
- Nothing is deduced while a member's whereabouts are "Unclear".
- An underlined sentence marks nobody absent, and changes nothing for an absent member or a silent chair. Anyone else whom it names, in person or by their party, and who was in the room, is then in doubt, and gets no vote from "unanimously". Where that's all that costs them one, a note cites the sentence. Which sentences are underlined, whom they name and which votes they reach is only tested.
- An amendment is attached only to an earlier question.

**Citations and the export**

- Every ballot has a citation. The first is the sentence that names the member. For an absence or a silent chair it's the one that says so, and for any other ballot the one with the tally or the result. A deduction also cites every sentence that was read as part of the vote, and each that says where a member was.
- The export has one row for each member in each vote, with that member's name, party, vote and basis, and the number and text of their first citation.

**Corrections**

- A correction changes no sentence's words or number, so every quotation is as it is with no corrections. It's only read in place of a sentence with just the words that it was written for. Among identical sentences, it keeps its place.
- A vote's match is an uncorrected vote that shares a sentence with it. It has none only if every such vote is already another's. Which of several is chosen is only tested, and so is that the page uses none twice.
- A ballot is marked as corrected exactly when the match gives that member another vote or basis, or there's no match. In the export, `uncorrected` is filled in for just those ballots.
- A correction hides no contradiction in a vote's match. Each stays on the vote, as a contradiction or a note, and those notes change no ballot.

### Only tested

The paths are in site/src.

- **Every rule above, as far as it's about words.** rules/ has a file for each subject, and most draw their cases from many wordings. Other wordings may still be misread. Several compare two texts that should read alike, such as minutes with odd names and plain ones, with and without debate, or with a party's vote and its members' names. questions.tests compares each vote's question with a plain account, and reading/reading.tests checks that a party with no vote changes nothing else.
- **Whole meetings.** meeting/rehearsal mixes those wordings with latecomers, walkouts, amendments, unanimous votes and clerks' slips, for a council of five. It compares each ballot, tally, contradiction and citation with a search of every way of voting, and reads both exported files back. Its whereabouts.tests compares how long each doubt or absence lasts with a plain account.
- **Corrections.** That covers which words are refused, and so that plain words can't change a tally; that one which is neither lost nor refused takes effect; the note on a removed vote; the dialog's count; and the words of the last two columns. correcting/drawn.tests compares corrected minutes with the same minutes rewritten.
- **That no deduction is missed,** by trying every way that a small council could vote.
- **When the other flags are raised,** such as a wrong headcount, an unknown name or a pass with no majority.
- **The rest of the page.** That's the export's other columns, the CSV and JSON text, the explanations, Undo, the example above, and all that's drawn.

That a sentence exists is checked each time it's quoted on the page or in the export. A slip there would show an error, and not a wrong vote.

## The code

    stet test           # runs the tests
    stet prove          # proves the claims
    stet release        # writes the site to site/dist

In site/src, the text passes through these folders in order.

| Folder | Its job | Where to start |
|-|-|-|
| text | Splits sentences and words, and holds the roster, its parties, the phrases and the corrections | sentences.stet |
| reading | Joins each list's lines, and turns one sentence into statements | reading.stet. speech.stet decides which words someone only said, party_roles.stet what a party's name is doing, and words.stet has the small words |
| meeting | Follows the statements, tracking the room, the agenda and each vote | meeting.stet. clerk.stet follows each sentence, away.stet keeps why a member may be away, and settling.stet makes the votes |
| counting | Compares names with a tally | ballots.stet |
| correcting | Refuses plain words that would change a tally, applies the rest, and compares the votes | rereading.stet |
| report | Gives the words, seats and rows for the page and the export | rows.stet |
| views | Draws the page | app.stet, with the state in workspace.stet and navigation.stet, all one folder up |

The checks are written apart from the code that they check, and should stay so. The claims in meeting/votes.stet and guarantees.stet are in the terms of written.stet, and counting/possibilities.stet proves the rules of deduction. A module's own tests are beside it, and the helpers that tests share are in testing/.

The page uses Stet's look, data table, panes, tabs, dialog, toasts, tooltips, MultiSelect, file button and icons. It leaves out extra/tree_view, since a motion and its amendments are cards to read and not rows to select, and extra/code_view, since minutes are prose that's cited by sentence and not by line.
