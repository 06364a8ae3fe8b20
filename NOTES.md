# Notes

## Rules that must always hold
A *person* is a member, or someone whom a member has added. A *household* is a member and the people whom they've added. Each person has their own order, portions and misses, and "their member" is the member who orders for them.

### Who may see and do what
1. A **visitor** sees the church's name, when breakfast is served, and how many portions are spare. They see nobody's name, and after closing, no dish.
2. A **member** also sees their own household's orders, portions and records, and nothing of anyone else's. So only a person's member and the volunteers can see that they missed a morning. Neither a member nor a visitor is told that a name is shared with someone outside their household.
3. Only a person's member can change or resume their order, or say that they're away. Only that member or a volunteer can give up, take back or switch their portion.
4. A **volunteer** is a member who also sees every order and record, and invites or disables members. Only a volunteer can start or close a morning, tick someone off, hand out a spare, or close the kitchen for a day.
5. A **coordinator** is a volunteer who also gives out roles and changes the church's settings.

### Misses and resting
6. An order rests after three of its own uncollected breakfasts in a row, and not before. Nobody's miss, tick or resuming ever counts for someone else.
7. A day that was given up, or when the kitchen was closed and the person collected nothing, is ignored. It isn't a miss, and it doesn't wipe out earlier misses.
8. Nothing is cooked for an order while it rests. Changing the order doesn't wake it, and neither that nor going away wipes out a miss.
9. Nobody misses a morning until it's closed. A closed morning isn't opened again, and nobody gets out of a miss by giving up the portion after closing.
10. A day can only be skipped, or the kitchen closed for it, before its morning starts.

### Portions
11. If an order is due when a morning starts, its dish is kept for that person until it's given up or switched, or the morning is closed.
12. A spare portion is given out just once. Each that's handed out is counted once and isn't offered again, so the portions that are collected, kept for someone or handed out never come to more than were cooked. No correction lets a spare be given out twice, or once the food is put away.
13. Until the next morning starts, a volunteer can put a closed morning's forgotten tick right.
14. A tick and its undoing leave that person's portion and misses as if neither had been pressed.
15. "Tick all" and "Give up all of today's" do all of their work or none, and never change a portion that's already collected or given up.
16. A switch never changes what was cooked, a standing order, or anyone's misses.

### The kitchen's screen
17. A closed morning's screen shows who missed only when a volunteer asks, whatever its date. No list begins to show misses just because time has passed.
18. No tap ticks or unticks someone because the screen changed under the volunteer's finger.

## Other rules that a user would notice

### Days and closures
- "Today" is the date in the church's time zone, which is Seoul's until a coordinator changes it.
- If the church stops serving on a weekday, orders for it are kept, and count again if it comes back. Until then their owners can still see and cancel them.
- Days away and kitchen closures can be set up to a year ahead, and not for a day that has passed.
- The reason for closing the kitchen is shown to everyone, including visitors.

### Accounts and households
- A volunteer can disable a member. That leaves the whole household out of any count that hasn't been fixed yet.
- A member can rename or remove the people whom they've added, and needn't have an order of their own.
- Names in a household have to differ, ignoring spaces, invisible characters and letter case. That includes anyone removed, and the member's own name, so a change to that can be refused too.
- A removed person is left out of Orders and of any count that hasn't been fixed yet, and their name and their order can't be changed meanwhile.
- A portion that's already kept for a removed person stays, and can be switched, given up or missed. They stay on the home screen for that day, and "Give up all of today's" includes them.
- Adding a removed person's name again brings them back, within the eight, with their order, misses and rest as they were. Their name is then spelled as it was just typed.
- The home screen shows everyone's breakfast today, and who is resting. "Going away?" begins with everyone chosen, and needs at least one. A member with no household is never asked who.

### Starting and ending a morning
- A breakfast is one portion of one dish, which is chosen for each weekday.
- The cooking count follows the orders until a volunteer starts the morning, which today's screen tells them to do before they cook. After that, a new, changed or resumed order counts from the next day.
- A morning can't be started until the one before it is closed or called off. One that's never started counts against nobody.
- A morning that has been started can be called off instead of closed. That counts as a day when the kitchen was closed, though a breakfast that was collected on it still wipes out earlier misses.
- From "Close it", "Call it off" or "Clear it" until the answer comes, that screen says that it's working, and takes no presses. If the request is refused or fails, it works again.

### Giving up and switching
- A portion that's given up on the day is still cooked, and is spare, even if its order then changes or rests, or its person is removed or disabled. One that's skipped on an earlier day isn't cooked.
- While a morning is being served, a volunteer may give up a portion for someone who phones. It counts as given up by their member.
- "Give up all of today's" gives up each of the household's portions that's due or waiting. It's refused after closing, or if there's none.
- A portion that was given up can be taken back until closing, while one of that dish is still spare.
- While its order rests, a portion that was given up can't be taken back or ticked off, even by a late tick.
- While today's morning is being served, a waiting portion can be switched to the other dish, on the home screen or on its tile. It takes a spare of the new dish, and the old one becomes spare. It's still waiting, is like any other portion of the new dish from then on, and can be switched back.
- A switch isn't offered, and is refused, before the start, once the morning or its day is over, and for a portion that's collected or given up. If two screens ask for the same one, the second is told that it's already that dish.
- A switch is refused, and its button disabled, while none of the other dish is spare. So two of a household can't trade dishes with nothing spare.

### Ticks
- While a morning is being served and two or more of a household are waiting, "Tick all" ticks off those who are shown as waiting. If any of them no longer is, it's refused. Each tick can be undone alone.
- A tick, or "Tick all", is refused from a screen that still shows the dish from before a switch. If that portion has also been collected meanwhile, a tick's refusal says so, and that of "Tick all" tells of the switch.
- Undoing a tick, on any screen, puts the portion back as it was just before: given up and spare, or else waiting, which after closing is missed. A tick that was saved before the app remembered this is undone to waiting.
- A closed morning's ticks can be made or undone until the next morning starts. A late tick takes one of the spares, whether the portion was missed or given up. It's refused if there's none of that dish, and the refusal says to add one to what was cooked first.
- A late tick cancels a miss. If that was the third, the order isn't resting after all, without its owner pressing anything.

### Spares and the door
- Closing makes the uncollected portions spare. Spares are handed out to anyone, or a hand-out undone, until the counter is cleared or the day ends.
- Until closing the door shows each dish's spares, and from then on only the total. That rises at closing by the number that weren't collected, even if there's just one order.
- "One more" and "One fewer" correct what was cooked, while today's morning is being served. They also work on a closed or cleared morning until the next one starts, whatever the date. They don't on one that was called off, or one from an earlier day that's still open. "One fewer" needs a portion left over.
- A portion that's added for a late tick is spare until that tick, and can be handed out meanwhile. A correction offers nothing at the door once the counter is cleared or the day has ended.
- Every press of "Hand out a spare", "One more" and "One fewer" counts once, however quick, in the order of that screen's presses. One that finds no spare left is refused with a message. Once the screen shows that none is left, the buttons that need one are disabled.

### Resuming, and the mail about resting
- Resuming starts the count of misses again from nothing. An order that isn't resting can't be resumed.
- A member is sent an email, in Korean and English, when an order of their household begins to rest. There's one for a closing, which names everyone whose order began to rest.
- If that mail is held up, it names only those who are still resting and haven't been named in a later one. It never names someone who has been removed. It isn't sent if that leaves nobody, or to a member who's disabled at the time.

### Names on the volunteers' screens
- Each person has their own tile. It says "with Ann" if Ann added them, and so do its spoken labels, the question at closing and the Orders screen. Those list households by their member's name, with the member first and the others by name.
- People in different households may share a name, compared as within a household. Anyone counts as a namesake, even with no portion that day or an invitation that they haven't accepted, unless they're removed or their member is disabled.
- Volunteers see the member's email address with the name of someone who has a namesake: on the tile and its buttons' spoken labels, in the question at closing, and on the Orders screen. So adding someone with another member's name puts that member's address on the list. Other names have no address there.
- "Find a name" finds a whole household by any of its names, even that of someone who has no tile that day. A removed person's name only counts while they have a tile. It ignores spaces and invisible characters, as well as letter case and accents.

### Misses on the kitchen's screen
- Before the start, and while a morning is being served, today's list doesn't show anyone's earlier misses, since people in line can see it. Nor does a called-off morning's, on any day, and that isn't folded away. The lists for days to come, the latest closed morning's and the Orders screen do show them, and the question at closing names who'll be marked.
- A closed morning's whole list begins folded away, whatever its date. Each dish's counts and spares, and the buttons for spares, stay in view.
- "Show the list" opens the list on that one screen. It folds again when that screen is reloaded or left, even for another morning, or "Hide the list" or "Hand out a spare" is pressed on it. Midnight doesn't fold a list that stays on the screen.

### Tiles
- No tile moves or changes size when a portion is ticked, unticked, given up, put back or switched, on any screen from 320 to 1024 wide. That goes for a closed morning's opened list too. Names, addresses and notes are shown whole on the tile.
- A tile takes no presses for 0.7 seconds after its tick has been changed by anything but a press on it. Nor does the whole list after a name, an address, a note or the date has changed, since those can move the tiles.
- On a phone, the tick is the largest thing to press on a tile.
- While a morning is being served, a phone shows the list above the counts, so that at 390 by 800 "Find a name" and the first tile need no scrolling. A link beside the search leads down to the counts and spares.
