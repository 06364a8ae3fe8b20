# Notes

## Open questions about the spec
Each has been decided for now, as it says.

- **Can a given-up portion be ticked late while its order rests?** No. The ticket says that one can be ticked late, but while serving that's already refused until the order is resumed, and it stays so after closing. It only arises if the portion was given up before the previous morning was closed, and never after an undo.
- **Should a list that a volunteer has opened fold again at midnight?** It doesn't. It shows nothing that it wasn't asked to, but a tablet that's left like that still shows misses at dawn.

## Rules that must always hold

### Who may see and do what
- A **visitor** sees the church's name, when breakfast is served, and how many portions are spare. They see nobody's name, and after closing, no dish.
- A **member** also sees and changes their household's orders, gives up or switches its portions, and sees its records. A household is the member and the people whom they've added. They see nothing of anyone else's. Neither they nor a visitor is ever told that a name is shared with someone outside it.
- A **volunteer** is a member who also sees every order and record, runs each morning, closes the kitchen for a day, and invites or disables members.
- A **coordinator** is a volunteer who also gives out roles and changes the church's settings.

### Orders
These rules, and those for mornings, apply to each person of a household alone. Whatever "I" do or see there, their member does or sees for them.

1. Only I can change my order, say that I'm away, or resume my order.
2. My order rests after three uncollected breakfasts in a row, and not before.
3. A day that I gave up, or when the kitchen was closed and I collected nothing, is ignored. It isn't a miss, and it doesn't wipe out earlier misses.
4. While my order rests, nothing is cooked for me. Changing the order doesn't wake it, and neither that nor going away wipes out a miss.
5. Only I and the volunteers can see that I missed a morning.

### Mornings
6. Only a volunteer can start or close a morning, tick someone off, or hand out a spare.
7. A spare portion is given out just once. The portions that are collected, kept for someone or handed out never come to more than were cooked.
8. If my order is due when a morning starts, my dish is kept for me until I give it up, it's switched, or the morning is closed.
9. Nobody misses a morning until it's closed, and a closed morning isn't opened again.
10. I can't get out of a miss by giving up the portion after closing.
11. A day can only be skipped, or the kitchen closed for it, before its morning starts.
12. Until the next morning starts, a volunteer can put a closed morning's forgotten tick right.
13. No correction lets a spare be given out twice, or once the food is put away.
14. A closed morning's screen shows who missed only when a volunteer asks, whatever its date.

### Households
15. Each person's order rests on their own three misses. Nobody's miss, tick or resuming ever counts for someone else.
16. Only the member who orders for a person can change or resume that order, and only they and the volunteers can see that it was missed.
17. "Tick all" and "Give up all of today's" do all of their work or none, and never change a portion that's already collected or given up.

### Switching dishes
18. A switch never changes what was cooked, a standing order, or anyone's misses.
19. Only the member who orders for a person, or a volunteer, can switch that person's portion.

### At the counter
20. A tick and its undoing leave that person's portion and misses as if neither had been pressed.
21. Each spare that's handed out is counted once, and isn't offered again.
22. No tap ticks or unticks someone because the screen changed under the volunteer's finger.
23. No list begins to show misses just because time has passed.

## Other rules that a user would notice
- "Today" is the date in the church's time zone, which is Seoul's until a coordinator changes it.
- The cooking count follows the orders until a volunteer starts the morning, which today's screen tells them to do before they cook. After that, a new, changed or resumed order counts from the next day.
- If the church stops serving on a weekday, orders for it are kept, and count again if it comes back. Until then their owners can still see and cancel them.
- A portion that's given up on the day is still cooked, and is spare, even if its order then changes or rests, or its person is removed or disabled. One that's skipped on an earlier day isn't cooked.
- A portion that was given up can be taken back until closing, while one of that dish is still spare.
- While today's morning is being served, a waiting portion can be switched to the other dish, on the home screen or on its tile. It takes a spare of the new dish, and the old one becomes spare. It's still waiting, is like any other portion of the new dish from then on, and can be switched back. That goes for a removed person's too.
- A switch isn't offered, and is refused, before the start, once the morning or its day is over, and for a portion that's collected or given up. If two screens ask for the same one, the second is told that it's already that dish.
- On a phone, the tick is the largest thing to press on a tile.
- No tile moves or changes size when a portion is ticked, unticked, given up, put back or switched, on any screen from 320 to 1024 wide. That goes for a closed morning's opened list too. Names, addresses and notes are shown whole on the tile.
- From "Close it", "Call it off" or "Clear it" until the answer comes, that screen says that it's working, and takes no presses. If the request is refused or fails, it works again.
- A tile takes no presses for 0.7 seconds after its tick has been changed by anything but a press on it. Nor does the whole list after a name, an address, a note or the date has changed, since those can move the tiles.
- Closing makes the uncollected portions spare. Spares are handed out, or a hand-out undone, until the counter is cleared or the day ends.
- Every press of "Hand out a spare", "One more" and "One fewer" counts once, however quick, in the order of that screen's presses. One that finds no spare left is refused with a message. Once the screen shows that none is left, the buttons that need one are disabled.
- A morning can't be started until the one before it is closed. One that's never started counts against nobody.
- A morning that has been started can be called off instead of closed. That counts as a day when the kitchen was closed.
- A tick can be corrected until the next morning starts, unless its own was called off. After closing, ticking someone off takes one of the spares, whether their portion was missed or given up, and is refused if there's none of their dish. The refusal says to add one to what was cooked first.
- Undoing a tick, on any screen, puts the portion back as it was just before: given up and spare, or else waiting, which after closing is missed. A tick that was saved before the app remembered this is undone to waiting.
- A portion that was given up can't be ticked off or taken back while its order rests.
- What was cooked can be corrected, by "One more" and "One fewer", while today's morning is being served. Once a morning is closed or cleared, it can be corrected until the next one starts, whatever the date. It can't be for one that was called off, or one from an earlier day that's still open. "One fewer" needs a portion left over.
- A correction offers nothing at the door once the counter is cleared or the day has ended.
- A member is sent an email, in Korean and English, when an order of their household begins to rest. There's one for a closing, which names everyone whose order began to rest. If it's held up, it names only those who are still resting and haven't been named in a later one, and isn't sent if there are none.
- Resuming starts the count of misses again from nothing. An order that isn't resting can't be resumed.
- Days away and kitchen closures can be set up to a year ahead, and not for a day that has passed.
- Before the start, and while a morning is being served, today's list doesn't show anyone's earlier misses, since people in line can see it. Nor does a called-off morning's, on any day, and that isn't folded away. The lists for days to come, the latest closed morning's and the Orders screen do show them, and the question at closing names who'll be marked.
- A closed morning's whole list begins folded away, whatever its date, and the counts and the buttons for spares stay in view. "Show the list" opens it on that one screen. It folds again when that screen is reloaded or left, even for another morning, or "Hide the list" or "Hand out a spare" is pressed on it.
- People in different households may share a name. Where someone else has the same one, ignoring spaces, invisible characters and letter case, and they aren't removed and their member isn't disabled, volunteers see the member's email address with it: on the tile and its buttons' spoken labels, in the question at closing, and on the Orders screen. That's so even if the namesake has no portion that day. Other names have no address there.
- The reason for closing the kitchen is shown to everyone, including visitors.
- A disabled member's whole household is left out of any count that hasn't been fixed yet.
- A member can have up to eight people besides themselves, who have no accounts, and can rename or remove them. The member needn't have an order.
- Names in a household have to differ, compared as namesakes are. That includes anyone removed, and the member's own name, so a change to that can be refused too.
- A removed person is left out of Orders and of any count that hasn't been fixed yet. A portion that's already kept for them stays, and can be missed. Their name and their order can't be changed meanwhile.
- Adding a removed person's name again brings them back, within the eight, with their order, misses and rest as they were. Their name is then spelled as it was just typed.
- The home screen shows everyone's breakfast today, and who is resting. "Going away?" begins with everyone chosen, and needs at least one. A member with no household is never asked who.
- "Give up all of today's" gives up each of the household's portions that's due or waiting. It's refused after closing, or if there's none.
- Each person has their own tile. It says "with Ann" if Ann added them, and so do its spoken labels, the question at closing and the Orders screen. Those list households by their member's name, with the member first and the others by name.
- "Find a name" finds a whole household by any of its names, even that of someone who has no tile that day. A removed person's name only counts while they have a tile. It ignores spaces and invisible characters, as well as letter case and accents.
- While a morning is being served and two or more of a household are waiting, "Tick all" ticks off those who are shown as waiting. If any of them no longer is, it's refused. Each tick can be undone alone.
- While a morning is being served, a phone shows the list above the counts, so that at 390 by 800 "Find a name" and the first tile need no scrolling. A link beside the search leads down to the counts and spares.

### Decided by the owner
- A breakfast is one dish. A member chooses porridge or rolls for each weekday, and gets one portion.
- A late tick cancels a miss. If it was the third, the order isn't resting after all, without its owner pressing anything.
- While a morning is being served, a volunteer may give up a portion for a member who phones. It counts as given up by the member.
- The door's total rises at closing by the number that weren't collected, even with one order. So someone who knows who ordered can sometimes tell who missed.
- Until closing the door shows each dish's spares, and from then on only the total.
- A portion that's given up before its order rests is still cooked, as a spare.
- A breakfast that's collected on a morning that's then called off wipes out earlier misses, although the day is shown as closed.
- Anyone with an email address may join, and a volunteer can disable them. Someone who has no address is ordered for by a member, and anyone can be handed a spare.
- Someone who has been invited, and hasn't accepted, counts as a namesake.
- A member can still give up a portion that's being kept for someone they've removed. That person stays on the home screen for the day, and "Give up all of today's" includes them.
- The mail about resting doesn't name someone who has been removed.
- A portion that was given up before the start is still cooked, as a spare, if its person is then removed.
- A switch is refused, and its button disabled, while none of the other dish is spare. So two of a household can't trade dishes with nothing spare.
- A tick, or "Tick all", is refused from a screen that still shows the dish from before a switch.
- Nothing limits how far one member can raise the cooking count by adding people, giving up their portions and removing them.
- A portion that's added for a late tick is spare until that tick, and can be handed out meanwhile.
- A wrong tick can't be corrected once its morning is called off.
- The kitchen's screen shows each dish's spares after closing, even with the list folded.
- A note is on the list that people in line can see, though the order form says that only volunteers see it.
- Adding someone with another member's name puts that member's address on the list, as for any namesake.
- Reopening a closure reopens all of its days, even those that another closure also covered.
- The kitchen can't be closed "from today" once today is called off. That has to begin tomorrow.
- The mail about resting is given up after some days of outage, and isn't sent to a member who's disabled at the time.
