# Reviews
Both bugs below have since been fixed, and the owner has answered every question. NOTES.md says what holds today.

## 2027-01-09, at 8fb01f9
One bug was found. The people below are those of the tests' `two_households`: Ann and Dad have porridge, and Mina and Bo have rolls, every day.

### Bug: undoing a wrong tick turns a day that was given up into a miss
**Input.** Bo missed Monday and Tuesday. On Wednesday he gives up his portion. While serving, a volunteer presses his tile by mistake, which ticks him off. They press it again to undo that, either (a) at once, or (b) after closing, under "Show the list".

**Right answer.** Wednesday is given up again, its rolls are spare, and Bo still has two misses. SPEC.md ignores "days the member gave up", and rules 2 and 3 of NOTES.md say the same. Bo never took the portion back, and nobody pressed "Put back".

**What it did.**
- (a) His portion became waiting, and the door went from 1 spare rolls to 0. Closing marked him as missed, and his order rested. The question at closing does name him, and until then "Not coming" would mend it.
- (b) The question at closing said "Nobody is still waiting to collect". The undo then made Wednesday a miss, with no warning. His order rested, he was mailed, and Thursday's count had 1 rolls, not 2.
- After closing, nobody can put it right. Marking it as given up is refused with "That can't be changed now that the morning is over", and leaving it ticked wipes out his two real misses.

### For the owner to decide
Each of these was seen, and may be what's wanted.
1. **Should every press of "Hand out a spare" count?** A press is dropped, with no message, while the one before is still on its way. With 2 spare rolls and requests that take 2 seconds, two presses a second apart recorded one. Dad could then switch to the rolls that had gone. "One more" counts every press.
2. **Should one member be able to raise the cooking count without limit?** Before the start, Bo added someone, ordered rolls, gave them up and removed the person, 40 times. The count went from 2 rolls to 42, and the door offered 40. Disabling him left those 40, and "One fewer" only works after the start. Anyone may join, and the limit of eight doesn't stop it.
3. **Should the door offer a portion that's added for a late tick?** Between "One more" and the tick, it shows as spare, though it has been eaten. If another volunteer presses "Hand out a spare" then, that's accepted and the tick is refused again. Rule 13 could be read as forbidding this.
4. **Should a wrong tick be correctable once its morning is called off?** It isn't, so it wiped out Bo's two misses for good.
5. **Should two of a household be able to trade dishes?** With nothing spare, Dad's switch to rolls and Mina's to porridge are both refused, although together they need no more food.
6. **Should the kitchen's screen show each dish's spares after closing?** It does, even with the list folded. A visitor at the counter can read there which dish was missed, which the door hides so as not to show who missed.

### Also tried, with no bug found
- **On the built server, with 180 orders:** five starts at once; 160 switches and 10 hand-outs, 20 at a time, for five spares; a stranger and a visitor on another household's and the volunteers' calls; a kill, a restart and a repeated request; inviting a member's address in other letter case; and an ADMIN_EMAIL that's a member's.
- **In scenes:** the door, home and kitchen screens left open past midnight; a double press on a switch; lost replies; taking back a removed person's portion; Korean names in decomposed letters or with wide spaces; names that are invisible or look like markup; and mornings in the years 1 and 9999.
- **In Chromium, 360 wide:** a name of 100 letters, and the question at closing with 75 names.

## 2027-01-09, a second review, at 80941a2
This looked where the first didn't: real taps in Chromium, accounts, mail, closures and size. One more bug was found, a smaller one. The program hasn't changed since the first review, so its bug and its questions still stand.

### Bug: a tick moves the tiles below it, so the next tap can tick the wrong person
**Input.** Ann has added Dad, Mina and Mum, and all four have porridge and the note "No sesame, small bowl please". Bo and Cy come next on the list. While serving, on a phone of 390 by 844 in English, a volunteer taps "Tick all" for Ann's household, and then the middle of Bo's tile as it was shown.

**Right answer.** Bo's tile stays where it is, and he's ticked off. README.md says that each person is one large button "whose place mustn't change", and NOTES.md that "a switch moves no tile".

**What it did.** The list moved up by 78 pixels, and Bo's tile is 76 high. Cy was ticked off, with no notice, and Bo was left waiting. That happened in all five tries, including one where requests took 0.7 seconds and the second tap came 0.8 after the first. Unless someone notices, Bo gets a miss for a breakfast that he ate, and Cy's misses are wiped out.

Tiles also moved in these cases:
- With that note, one tick moves them by 19 pixels at widths of 360 to 390. "Tick all" moves them by 39 on a tablet that's 768 wide. The Korean page does the same.
- With no notes, in English: giving up a portion moves them by 13 pixels at 360 and 375 wide, "Tick all" by 72 at 320, and a switch by 20 at 330 to 334.

The widths depend on the font, and there was no Korean one to try.

### For the owner to decide
Each of these was seen, and may be what's wanted.
1. **Should the list take taps while the morning is being closed?** After "Close it" the question goes at once, and the tiles that were under it work until the server answers. With requests that take 0.9 seconds, a second tap on the same spot 0.65 seconds later undid Bo's tick. He was marked as missed, though the question hadn't named him, and the rolls that he'd eaten became spare. The list then folded away, which hid it. A tap within half a second is dropped.
2. **Should a closed morning's list open by itself at midnight?** A screen that's left on /kitchen/mornings/DATE, where Plan's link for today leads, is folded after closing. Next dawn it shows each name with "Missed", though nobody has pressed anything. NOTES.md only folds it until the day ends, but a tablet left on the counter then shows those in line who missed. One left on /kitchen is safe.
3. **Should a note be on the list that people in line can see?** The order form promises "Only the volunteers see it", so a member may write something about their health. It's in bold on their tile all morning.
4. **Should a member be able to put another's email address on that list?** Bo added someone called "ann", with no order, and Ann's tile at the counter then showed her address.
5. **Should reopening one closure undo part of another?** The kitchen was closed from March 2 to 12 for repairs, and then on the 5th and 6th for a retreat. Reopening the retreat put both days back in the cooking count, in the middle of the repairs.
6. **Should the kitchen be closable "from today" once today is called off?** The form begins with today, and is then refused with "Today's morning has been started. Call it off on its own screen instead", which has been done. The volunteer has to guess to start from tomorrow, and today can't be given a reason.
7. **Should someone always be told that their order rests?** The mail came after the relay had been down for two days, but not after four. Nor was one sent for a member who was disabled at their third miss, and enabled again just after.

### Also tried, with no bug found
- **Accounts, on the built server:** two coordinators who demote each other at once, 150 times, and who disable each other; disabling, inviting again and withdrawing someone who's invited; withdrawing a member who has accepted; a relative's id in place of a member's; unusual addresses; and a restart with the first coordinator disabled, and with a new ADMIN_EMAIL.
- **Size:** with 2,070 orders, the list, the plan, Orders, starting and closing each took under 30 ms, and a tick showed in a third of a second. The list was no slower after a member had added and removed 1,000 people, and the closed morning survived a kill.
- **Time:** all 598 time zones, and names that aren't one; the day when the clocks go forward; and a phone in another zone than the church's.
- **In scenes:** the door through 10 minutes offline and 20 with no server; a volunteer who's demoted with a private screen open, or whose session ends before a member signs in there; two screens that edit one order; unsaved typing on one relative's order and then another's; Back after "Show the list"; and Orders' search and History's sums.
- **In Chromium:** twelve screens at 360 wide in both languages, for sideways overflow; the settings form; double taps on "Give up today's portion"; Back after signing out; and 300 random steps from each of seven screens.
