# Reviews

## 2027-01-09, at c324541

I read about 500 hand-written minutes through the page's own reader: parties and their parts, exceptions, debate, lists, rolls, tallies and corrections. I then typed the first case of each bug below into the page, and saw the same there. On the page I also tried Undo, replacing saved work, a reload and the phone's Voting table, which all do as README.md says. 410,000 random texts, some with corrections, gave no panic. 1,600 votes for 65 members took under a second in a native build of the reader. I had no real minutes.

On the roster, Lin Mei-hua and Chen Kuan-yu are in Harbor Alliance, Huang Chih-wei is Independent, and Tsai Ya-ting and Wu Tsung-han are in Hill Towns. A slash stands for a line break. The minutes begin "All members were present. / Motion 1: Bus fares /". **Nothing was flagged or underlined, unless that's said.**

### Bugs, worst first

1. **An empty line in a vote's lists gives an absent member a vote.**
   - Input: "The motion passed unanimously. / Noes: / Abstain: / Absent: Wu"
   - Right: Wu is absent. SPEC.md credits nobody who is recorded as absent, and README.md counts an absence that's written with a vote. With "Noes: None / Abstain: None", he is absent.
   - Seen: all five are Yes, deduced. One empty label is enough, and so is "Noes: -".
   - It also hides a contradiction. "The motion passed 4-1. / Noes: Wu / Abstain: / Absent: Tsai" has five votes from four members, but Tsai is Yes, deduced.
2. **What a member says in debate is taken for this motion's votes and result.**
   - Input: "Councilor Lin pointed out that Councilor Wu voted against the last fare rise. The motion passed 4-1."
   - Right: all five are unknown, as they are with "noted". README.md lists "pointed out" as debate, and says that a vote that's only spoken of records nothing.
   - Seen: Wu is No, recorded, and the other four are Yes, deduced.
   - "Councilor Lin suggested that Councilor Wu abstain, but he refused. The motion passed unanimously." records Wu as abstaining. "Councilor Lin inquired whether Councilor Wu voted against. The motion passed 4-1." records him as No. "Councilor Lin commented that the Hill Towns caucus voted against the last fare rise. The motion passed 3-2." records both of its members as No.
   - "Councilor Lin criticized the motion, which failed to cover students. The motion passed 4-1, with Lin opposed." shows Motion 1 as **failed**, and gives its real vote to a second motion with no number. So does "Councilor Lin pointed out that a similar motion passed 4-1 in 2019. The motion failed 2-3.", where Motion 1 is shown as passed.
3. **A member or party that's only mentioned before the subject is given the subject's deed.**
   - Input: "After thanking Councilor Wu, Councilor Tsai left. The motion passed unanimously."
   - Right: only Tsai is absent, as README.md says of "After a word with Tsai, Wu left".
   - Seen: Wu is absent too, which the export calls recorded.
   - "After consulting Councilor Wu, Councilor Tsai voted against. The motion passed." records Wu as No. "Wu left. Replacing Councilor Wu, Councilor Tsai took the chair. The motion passed unanimously." gives the absent Wu a Yes. "The motion passed. Breaking with the Hill Towns caucus, Councilor Wu voted in favor." records Tsai as Yes.
4. **A party's vote goes to the member whom the same sentence excepts.**
   - Input: "The motion passed unanimously. The Hill Towns caucus abstained, but Councilor Wu voted with the majority."
   - Right: Wu didn't abstain. README.md says that a party with an exception in its sentence gives nobody a vote, and that an excepted member is never given what's said of the rest.
   - Seen: Tsai and Wu both abstained, recorded, citing that sentence.
   - It's the same with ", but Councilor Wu supported it", with ", though not Wu", and with "Wu aside, the Hill Towns caucus abstained". "The motion passed. In Wu's absence, the Hill Towns caucus voted against." records Wu as No.
5. **A party that only describes a member gets a vote, if brackets follow its name.**
   - Input: "The motion passed unanimously. Hill Towns (HT) Councilor Wu abstained." A translator would write "Kuomintang (KMT) Councilor Wu", which does the same.
   - Right: only Wu abstained, as with "Hill Towns Councilor Wu" in README.md.
   - Seen: Tsai abstained too, recorded.
   - "The motion passed unanimously. / Abstentions: Hill Towns (part)" also records both, and "The motion passed. Councilor Wu, Hill Towns voted against." has both as No.
6. **A plain tally is dropped because of the word after it, so its contradiction isn't flagged.**
   - Input: "The motion passed 4-1 without debate, with Tsai and Wu opposed."
   - Right: a tally of 4-1, flagged because two are named against it, as SPEC.md asks. It is with "after debate".
   - Seen: "Passed: not counted", "No votes were counted", and no flag. With only Wu opposed, the four Yeses are unknown.
   - It's the same before "following debate", "despite", "over the objections of", "upon a show of hands" and "via roll call".
7. **Members are deduced onto a side that has its own list, which README.md called proved.**
   - Input: "The motion passed 4-1. Councilors Tsai and Wu voted in favor. / Ayes: Hill Towns / Noes: Huang"
   - Right: the list is too short, which is a contradiction, and Lin and Chen are unknown. That's the answer with "Ayes: Tsai, Wu", or without the second sentence.
   - Seen: Lin and Chen are Yes, deduced, with only a note that two of the four are named.
   - "The motion passed 4-1. / Ayes: the Speaker / Noes: Huang" deduces four Yeses, with no note.

### Gaps, for the owner to decide

README.md names or implies each of these, and each can hurt a user. Unless a vote is shown, "The motion passed unanimously." follows.

- **Only sentences that name a member are underlined.** So after "The Hill Towns caucus staged a walkout", "… stormed out", "… withdrew from the meeting" or "… said it would abstain", all five are Yes, deduced. It's the same after "Two councilors exited the chamber", and after "Councilor Wu spoke against the motion. He then stormed out." I'd put this one first, since a caucus's walkout is ordinary in these minutes.
- **Unknown words are missed in a sentence that gave anything else, or reports speech.** Wu is Yes, deduced, after "Councilor Wu moved the motion and then exited", "Councilor Wu asked for leave", "Wu said it was a farce and exited", "Wu asked to recuse himself" and "Wu said he could not vote". So is he after a roll of "Present: Lin, Chen, Huang, Tsai, Wu (sick leave)".
- **An absence that's two sentences after a vote doesn't reach it.** "The motion passed unanimously. / Resolution: The fare is NT$20. / Absent: Wu" gives Wu a Yes.
- **Events are taken in their written order.** An opening "All members were present except Wu. Wu arrived after the vote on Motion 1." gives him a Yes on Motion 1. "Wu left at 11:00. The vote was taken at 10:30." has him absent.
- **An absent member is easily put back in the room.** After "Councilor Wu left", both "Mr. Wu arrived" and "Councilor Wu arrived at the hospital at 10:20" give him a Yes.
- **A party's exception in the next sentence isn't seen.** "The motion passed unanimously. Hill Towns abstained. One of them broke ranks." records both as abstaining.
- **A heading with a party's name can join the list above it.** "The motion passed. / Noes: Lin, Chen / / Hill Towns / Councilor Tsai asked about roads." records Tsai and Wu as No.
- **"Three votes against two" is three against.** "The motion passed by three votes against two, with Lin and Chen in favor." deduces three Noes on a motion that passed. Limits lists this, but not among those that give a wrong vote with no flag.
- **The other limits are as written.** A result inside a long quotation becomes Motion 1's. "Wu thanked Tsai for leaving" and "He exited" leave that member a Yes.
- **A reload after "Load the sample" loses the roster, the minutes and the corrections for good,** and the button doesn't ask first.
