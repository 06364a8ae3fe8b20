# Reviews

## 2027-01-09, at 8fb01f9
One bug was found. The people below are those of the tests' `two_households`: Ann and Dad have porridge, and Mina and Bo have rolls, every day.

### Bug: undoing a wrong tick turns a day that was given up into a miss
**Input.** Bo missed Monday and Tuesday. On Wednesday he gives up his portion. While serving, a volunteer presses his tile by mistake, which ticks him off. They press it again to undo that, either (a) at once, or (b) after closing, under "Show the list".

**Right answer.** Wednesday is given up again, its rolls are spare, and Bo still has two misses. SPEC.md ignores "days the member gave up", and rules 2 and 3 of NOTES.md say the same. Bo never took the portion back, and nobody pressed "Put back".

**What it did.**
- (a) His portion became waiting, and the door went from 1 spare rolls to 0. Closing marked him as missed, and his order rested. The question at closing does name him, and until then "Not coming" would mend it.
- (b) The question at closing said "Nobody is still waiting to collect". The undo then made Wednesday a miss, with no warning. His order rested, he was mailed, and Thursday's count had 1 rolls, not 2.
- After closing, nobody can put it right. Marking it as given up is refused with "That can't be changed now that the morning is over", and leaving it ticked wipes out his two real misses.

### For the owner to decide
Each of these was seen, and may be what's wanted.
1. **Should every press of "Hand out a spare" count?** A press is dropped, with no message, while the one before is still on its way. With 2 spare rolls and requests that take 2 seconds, two presses a second apart recorded one. Dad could then switch to the rolls that had gone. "One more" counts every press.
2. **Should one member be able to raise the cooking count without limit?** Before the start, Bo added someone, ordered rolls, gave them up and removed the person, 40 times. The count went from 2 rolls to 42, and the door offered 40. Disabling him left those 40, and "One fewer" only works after the start. Anyone may join, and the limit of eight doesn't stop it.
3. **Should the door offer a portion that's added for a late tick?** Between "One more" and the tick, it shows as spare, though it has been eaten. If another volunteer presses "Hand out a spare" then, that's accepted and the tick is refused again. Rule 13 could be read as forbidding this.
4. **Should a wrong tick be correctable once its morning is called off?** It isn't, so it wiped out Bo's two misses for good.
5. **Should two of a household be able to trade dishes?** With nothing spare, Dad's switch to rolls and Mina's to porridge are both refused, although together they need no more food.
6. **Should the kitchen's screen show each dish's spares after closing?** It does, even with the list folded. A visitor at the counter can read there which dish was missed, which the door hides so as not to show who missed.

### Also tried, with no bug found
- **On the built server, with 180 orders:** five starts at once; 160 switches and 10 hand-outs, 20 at a time, for five spares; a stranger and a visitor on another household's and the volunteers' calls; a kill, a restart and a repeated request; inviting a member's address in other letter case; and an ADMIN_EMAIL that's a member's.
- **In scenes:** the door, home and kitchen screens left open past midnight; a double press on a switch; lost replies; taking back a removed person's portion; Korean names in decomposed letters or with wide spaces; names that are invisible or look like markup; and mornings in the years 1 and 9999.
- **In Chromium, 360 wide:** a name of 100 letters, and the question at closing with 75 names.
