# Reviews

## 2027-01-09, at c324541

I read about 500 hand-written minutes through the page's own reader: parties and their parts, exceptions, debate, lists, rolls, tallies and corrections. I then typed the first case of each bug below into the page, and saw the same there. On the page I also tried Undo, replacing saved work, a reload and the phone's Voting table, which all do as README.md says. 410,000 random texts, some with corrections, gave no panic. 1,600 votes for 65 members took under a second in a native build of the reader. I had no real minutes.

On the roster, Lin Mei-hua and Chen Kuan-yu are in Harbor Alliance, Huang Chih-wei is Independent, and Tsai Ya-ting and Wu Tsung-han are in Hill Towns. A slash stands for a line break. The minutes begin "All members were present. / Motion 1: Bus fares /". **Nothing was flagged or underlined, unless that's said.**

### Bugs, worst first

1. **An empty line in a vote's lists gives an absent member a vote.**
   - Input: "The motion passed unanimously. / Noes: / Abstain: / Absent: Wu"
   - Right: Wu is absent. SPEC.md credits nobody who is recorded as absent, and README.md counts an absence that's written with a vote. With "Noes: None / Abstain: None", he is absent.
   - Seen: all five are Yes, deduced. One empty label is enough, and so is "Noes: -".
   - It also hides a contradiction. "The motion passed 4-1. / Noes: Wu / Abstain: / Absent: Tsai" has five votes from four members, but Tsai is Yes, deduced.
2. **What a member says in debate is taken for this motion's votes and result.**
   - Input: "Councilor Lin pointed out that Councilor Wu voted against the last fare rise. The motion passed 4-1."
   - Right: all five are unknown, as they are with "noted". README.md lists "pointed out" as debate, and says that a vote that's only spoken of records nothing.
   - Seen: Wu is No, recorded, and the other four are Yes, deduced.
   - "Councilor Lin suggested that Councilor Wu abstain, but he refused. The motion passed unanimously." records Wu as abstaining. "Councilor Lin inquired whether Councilor Wu voted against. The motion passed 4-1." records him as No. "Councilor Lin commented that the Hill Towns caucus voted against the last fare rise. The motion passed 3-2." records both of its members as No.
   - "Councilor Lin criticized the motion, which failed to cover students. The motion passed 4-1, with Lin opposed." shows Motion 1 as **failed**, and gives its real vote to a second motion with no number. So does "Councilor Lin pointed out that a similar motion passed 4-1 in 2019. The motion failed 2-3.", where Motion 1 is shown as passed.
3. **A member or party that's only mentioned before the subject is given the subject's deed.**
   - Input: "After thanking Councilor Wu, Councilor Tsai left. The motion passed unanimously."
   - Right: only Tsai is absent, as README.md says of "After a word with Tsai, Wu left".
   - Seen: Wu is absent too, which the export calls recorded.
   - "After consulting Councilor Wu, Councilor Tsai voted against. The motion passed." records Wu as No. "Wu left. Replacing Councilor Wu, Councilor Tsai took the chair. The motion passed unanimously." gives the absent Wu a Yes. "The motion passed. Breaking with the Hill Towns caucus, Councilor Wu voted in favor." records Tsai as Yes.
4. **A party's vote goes to the member whom the same sentence excepts.**
   - Input: "The motion passed unanimously. The Hill Towns caucus abstained, but Councilor Wu voted with the majority."
   - Right: Wu didn't abstain. README.md says that a party with an exception in its sentence gives nobody a vote, and that an excepted member is never given what's said of the rest.
   - Seen: Tsai and Wu both abstained, recorded, citing that sentence.
   - It's the same with ", but Councilor Wu supported it", with ", though not Wu", and with "Wu aside, the Hill Towns caucus abstained". "The motion passed. In Wu's absence, the Hill Towns caucus voted against." records Wu as No.
5. **A party that only describes a member gets a vote, if brackets follow its name.**
   - Input: "The motion passed unanimously. Hill Towns (HT) Councilor Wu abstained." A translator would write "Kuomintang (KMT) Councilor Wu", which does the same.
   - Right: only Wu abstained, as with "Hill Towns Councilor Wu" in README.md.
   - Seen: Tsai abstained too, recorded.
   - "The motion passed unanimously. / Abstentions: Hill Towns (part)" also records both, and "The motion passed. Councilor Wu, Hill Towns voted against." has both as No.
6. **A plain tally is dropped because of the word after it, so its contradiction isn't flagged.**
   - Input: "The motion passed 4-1 without debate, with Tsai and Wu opposed."
   - Right: a tally of 4-1, flagged because two are named against it, as SPEC.md asks. It is with "after debate".
   - Seen: "Passed: not counted", "No votes were counted", and no flag. With only Wu opposed, the four Yeses are unknown.
   - It's the same before "following debate", "despite", "over the objections of", "upon a show of hands" and "via roll call".
7. **Members are deduced onto a side that has its own list, which README.md called proved.**
   - Input: "The motion passed 4-1. Councilors Tsai and Wu voted in favor. / Ayes: Hill Towns / Noes: Huang"
   - Right: the list is too short, which is a contradiction, and Lin and Chen are unknown. That's the answer with "Ayes: Tsai, Wu", or without the second sentence.
   - Seen: Lin and Chen are Yes, deduced, with only a note that two of the four are named.
   - "The motion passed 4-1. / Ayes: the Speaker / Noes: Huang" deduces four Yeses, with no note.

### Gaps, for the owner to decide

README.md names or implies each of these, and each can hurt a user. Unless a vote is shown, "The motion passed unanimously." follows.

- **Only sentences that name a member are underlined.** So after "The Hill Towns caucus staged a walkout", "… stormed out", "… withdrew from the meeting" or "… said it would abstain", all five are Yes, deduced. It's the same after "Two councilors exited the chamber", and after "Councilor Wu spoke against the motion. He then stormed out." I'd put this one first, since a caucus's walkout is ordinary in these minutes.
- **Unknown words are missed in a sentence that gave anything else, or reports speech.** Wu is Yes, deduced, after "Councilor Wu moved the motion and then exited", "Councilor Wu asked for leave", "Wu said it was a farce and exited", "Wu asked to recuse himself" and "Wu said he could not vote". So is he after a roll of "Present: Lin, Chen, Huang, Tsai, Wu (sick leave)".
- **An absence that's two sentences after a vote doesn't reach it.** "The motion passed unanimously. / Resolution: The fare is NT$20. / Absent: Wu" gives Wu a Yes.
- **Events are taken in their written order.** An opening "All members were present except Wu. Wu arrived after the vote on Motion 1." gives him a Yes on Motion 1. "Wu left at 11:00. The vote was taken at 10:30." has him absent.
- **An absent member is easily put back in the room.** After "Councilor Wu left", both "Mr. Wu arrived" and "Councilor Wu arrived at the hospital at 10:20" give him a Yes.
- **A party's exception in the next sentence isn't seen.** "The motion passed unanimously. Hill Towns abstained. One of them broke ranks." records both as abstaining.
- **A heading with a party's name can join the list above it.** "The motion passed. / Noes: Lin, Chen / / Hill Towns / Councilor Tsai asked about roads." records Tsai and Wu as No.
- **"Three votes against two" is three against.** "The motion passed by three votes against two, with Lin and Chen in favor." deduces three Noes on a motion that passed. Limits lists this, but not among those that give a wrong vote with no flag.
- **The other limits are as written.** A result inside a long quotation becomes Motion 1's. "Wu thanked Tsai for leaving" and "He exited" leave that member a Yes.
- **A reload after "Load the sample" loses the roster, the minutes and the corrections for good,** and the button doesn't ask first.

## 2027-01-09, second review, at 532cf47

No code has changed since the review above, so its seven bugs are still open. I looked where it didn't: which motion a vote belongs to, amendments, headcounts, adjournments, the roster's forms, names with a description, and wrapped text. I read about 350 hand-written minutes through the page's own reader, and saw at least the first case of each bug below on the page itself. I had no real minutes.

These worked: the text of both exported files, with quotation marks, Chinese names and spreadsheet formulas; two tabs at once; full storage, which shows a notice; and adding phrases. The sample gives the same ballots when it's wrapped at 57 to 130 columns, and narrower wrapping only adds unknowns. 40,000 random rosters gave no panic. In Chromium, 200 votes for 65 members were pasted, drawn and exported in 12 seconds.

The roster and the slash are as above. The minutes begin "All members were present. / Motion 1: Bus fares /", except where they're called whole. **Nothing was flagged or underlined, unless that's said.**

### Bugs, worst first

1. **A description or a reason in a list of names drops a member, who then gets a vote while absent.**
   - Input: "Councilor Lin and independent Councilor Huang left. The motion passed unanimously."
   - Right: both are absent, as they are without "independent". README.md says that those who leave together are all absent.
   - Seen: only Huang is absent, and Lin is Yes, deduced. It's the same for Tsai with "Councilor Tsai of Hill Towns and Councilor Wu left", and with "Councilor Tsai, of Hill Towns, and Councilor Wu abstained".
   - "The motion passed unanimously. / Absent: Tsai, on sick leave; Wu, on official business" gives Wu a Yes. So do "Absent: Tsai [ill], Wu [abroad]", "Absent: Tsai/Wu" with a real slash, and an opening "All members were present except Councilor Tsai of Hill Towns and Councilor Wu."
2. **A vote is put on a motion that it wasn't about.**
   - Input: "The motion was referred to the Finance Committee. / Councilor Lin moved to pave the roads. The motion passed 4-1, with Wu opposed."
   - Right: the vote is on paving the roads, and the bus fares have no vote.
   - Seen: "Motion 1: Bus fares" passed 4-1, with Wu as No. The roads aren't listed at all. It's the same after "The motion was tabled. / The council then took up Motion 2.", and after "The motion was tabled. / Motion 2 (Roads)".
   - "Councilor Wu moved that the vote be taken by roll call. The motion failed 1-4, with Wu in favor." shows the bus fares as failed. So does "The request to withdraw the motion was rejected 1-4, with Wu in favor."
   - "Motion 2: Roads / Motion 3: Parks / The council took up Motion 1. The motion passed 4-1, with Wu opposed." gives the vote to Motion 3, with notes that the other two have no result.
   - Whole minutes: "All members were present. / Item 1: Mayor's report / The Mayor reported. / Item 2: Proposals / Proposal 1: Bus fares / The proposal passed 4-1, with Wu opposed. / Proposal 2: Roads / The proposal passed unanimously." has Wu voting against "Mayor's report", and lists neither proposal.
3. **Two amendments get each other's votes.**
   - Input: "Councilor Wu moved an amendment to lower the fare. Councilor Lin moved an amendment to exempt students. The amendment proposed by Councilor Wu failed 1-4, with Wu in favor. The amendment proposed by Councilor Lin passed unanimously. The motion passed unanimously."
   - Right: lowering the fare failed, and exempting students passed, as with "Councilor Wu's amendment".
   - Seen: lowering the fare passed with five Yeses. Exempting students failed, with Lin, who moved it, as No. It's the same with "The Wu amendment" and "The amendment to lower the fare".
   - "Councilor Wu moved to amend the motion to lower the fare. Councilor Wu's motion failed 1-4, with Wu in favor. Motion 1 passed unanimously." shows Motion 1 as failed, and a second Motion 1 as passed. A note says that the amendment has no result.
4. **A vote to reject is shown as a vote in favor.**
   - Input: "Councilor Wu moved to reject the motion. The motion passed 4-1, with Lin opposed." It's the same with "The motion to reject the proposal passed 4-1, with Lin opposed."
   - Right: the bus fares were rejected, and only Lin was for them. A question of its own would do too.
   - Seen: the bus fares passed. Lin is No, recorded, and the other four are Yes, so every ballot is reversed.
   - "The motion failed 1-4. Councilor Wu voted for its rejection." records Wu as Yes, and deduces four Noes. "The motion passed 4-1. Councilor Wu voted against postponing it." records him as No.
5. **A tally with more votes than the headcount isn't flagged, and the member who wasn't there gets one.**
   - Whole minutes: "Present (4): Lin, Chen, Huang, Tsai / Motion 1: Bus fares / The motion passed 4-1, with Lin opposed."
   - Right: five votes from four members are a contradiction, and nothing is deduced, as when "Absent: Wu" is added. SPEC.md deduces only what attendance and the tally both allow.
   - Seen: Chen, Huang, Tsai and **Wu** are Yes, deduced. It's the same with no roll and "With four members present, the motion passed 4-1, with Lin opposed." An opening "Four members were present." and "passed 5-0" give five Yeses.
6. **A break in the meeting forgets who is absent.**
   - Whole minutes: "All members were present except Wu. The meeting was adjourned until 2 p.m. The meeting resumed. / Motion 1: Bus fares / The motion passed 5-0."
   - Right: Wu is absent and the tally is flagged, as with "adjourned for lunch". README.md says that an absent member stays out until the minutes bring them back.
   - Seen: all five are Yes, deduced. "The council adjourned briefly" does the same, and also gives a Yes to a Speaker who "presided without a vote".
7. **Unnamed members beside a named one are dropped.**
   - Input: "The motion passed unanimously. / Absent: Wu and two others"
   - Right: it's flagged and nothing is deduced, as with "Wu and two others were absent." Only two of the other four were there.
   - Seen: four Yeses, deduced. It's the same with "Absent: Wu et al.", "Abstentions: Wu and two others", and an opening "All members were present except Wu and two others."
8. **"When Wu returned, it had already passed" gives him a vote.**
   - Input: "Councilor Wu left. When Councilor Wu returned, the motion had already passed unanimously."
   - Right: Wu is absent, or the order is flagged, as with "Before Councilor Wu returned, the motion passed unanimously."
   - Seen: Wu is Yes, deduced.
9. **A spreadsheet's header row becomes a member, who votes.** The Roster tab says that columns from a spreadsheet work.
   - Input: the five members in numbered rows with tabs, under the header "No.", "Name", "Party". Then "The motion passed unanimously."
   - Right: five members, as under a header that begins with "Name".
   - Seen: six Yeses, one of them by "No". A header that begins with "Member" does the same. The extra member also leaves the four Yeses of "passed 4-1, with Wu opposed" unknown.
   - A row whose first cell is empty is dropped without a word, as when a column of districts has merged cells. So is a row whose first cell is "1.".
10. **A tie loses its tally, so names that contradict it aren't flagged.** This is close to bug 6 of the first review.
    - Input: "The vote was tied 2-2, with Huang, Tsai and Wu opposed. The motion failed."
    - Right: three Noes, recorded, and a contradiction, as without "tied".
    - Seen: "Failed: not counted", and all five unknown. "The motion failed on a 2-2 tie" keeps the names, but loses the tally too.
11. **"Motion carried." after a result adds a vote that never took place.**
    - Input: "The motion passed 4-1. / Ayes: Lin, Chen, Huang, Tsai / Noes: Wu / Motion carried."
    - Right: one vote, as with "The Speaker declared the motion adopted."
    - Seen: a second vote, titled "Motion carried", with five unknowns.
12. **Attendance cuts a sentence's number short, so that it reads as another.**
    - Input: 200 votes, in a window of 1,280 pixels. A member leaves in sentence 119, and misses one vote.
    - Right: that bar says "§119".
    - Seen: it says "§11".

### Gaps, for the owner to decide

Unless a vote is shown, "The motion passed unanimously." follows.

- **A name that isn't quite the roster's is neither flagged nor underlined, if the verb is unknown too.** Wu is Yes, deduced, after "Councilor Wu Zonghan exited the chamber" and "Councilman Wu exited the chamber". I'd put this one first, since translators spell names differently.
- **A title can hide a member, or make one.** "Caucus Secretary-General Wu left" leaves Wu a Yes. After he has left, "Former Councilor Wu arrived" gives him one.
- **A roll with no count excludes nobody.** The whole minutes "Present: Lin, Chen, Huang, Tsai / Motion 1: Bus fares / The motion passed 4-1, with Lin opposed." give Wu a Yes, with no note.
- **Other spellings don't count when a family name is shared.** With "Hsu Chia-hao | A | Xu Jiahao" and "Xu Ming-de" on the roster, "Councilor Xu Jiahao spoke. Councilor Xu left." has Xu Ming-de absent, and gives Hsu a Yes.
- **A page number parts a vote from its absences.** "The motion passed unanimously. / / - 3 - / / Absent: Wu" gives Wu a Yes. So does "Absent / Wu" with no colon, though that's underlined.
- **Some votes are left out, with only a note that a question has no result.** "Motions 1 and 2 passed unanimously" counts for Motion 2 alone. A result is lost after a sentence that ends in "Plan B." or "Main St."
- **A motion's number loses its second half.** "Proposal No. 113-05: Bus fares" is shown as "Motion 113", with the title "05: Bus fares".
- **Two members can't have the same romanized name,** even with different Chinese names and parties. They count as one, and only the Roster tab warns of it.
