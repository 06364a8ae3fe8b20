# Notes

## Open questions about the spec
Each has been decided for now, as it says.

- **Should today's list show earlier misses once its morning is called off?** No, since people may still be at the counter. It isn't folded away, since nobody missed that morning.
- **Does someone who has been invited, and hasn't accepted, count as a namesake?** Yes, as any account does that isn't disabled.
- **Should "Find a name" ignore spaces, as namesakes do?** It doesn't. Typing 김영희 finds her tile, with its address, and not that of 김 영희. The other way is to list all who share a name that's found.

## Rules that must always hold

### Who may see and do what
- A **visitor** sees the church's name, when breakfast is served, and how many portions are spare. They see nobody's name, and after closing, no dish.
- A **member** also sees and changes their own order, gives up their own portions, and sees their own record. They see nothing of anyone else's. Neither they nor a visitor is ever told that a name is shared.
- A **volunteer** is a member who also sees every order and record, runs each morning, closes the kitchen for a day, and invites or disables members.
- A **coordinator** is a volunteer who also gives out roles and changes the church's settings.

### Orders
1. Only I can change my order, say that I'm away, or resume my order.
2. My order rests after three uncollected breakfasts in a row, and not before.
3. A day that I gave up, or when the kitchen was closed and I collected nothing, is ignored. It isn't a miss, and it doesn't wipe out earlier misses.
4. While my order rests, nothing is cooked for me. Changing the order doesn't wake it, and neither that nor going away wipes out a miss.
5. Only I and the volunteers can see that I missed a morning.

### Mornings
6. Only a volunteer can start or close a morning, tick someone off, or hand out a spare.
7. A spare portion is given out just once. The portions that are collected, kept for someone or handed out never come to more than were cooked.
8. If my order is due when a morning starts, my dish is kept for me until I give it up or the morning is closed.
9. Nobody misses a morning until it's closed, and a closed morning isn't opened again.
10. I can't get out of a miss by giving up the portion after closing.
11. A day can only be skipped, or the kitchen closed for it, before its morning starts.
12. Until the next morning starts, a volunteer can put a closed morning's forgotten tick right.
13. No correction lets a spare be given out twice, or once the food is put away.
14. After closing, today's screen shows who missed only when a volunteer asks.

## Other rules that a user would notice
- "Today" is the date in the church's time zone, which is Seoul's until a coordinator changes it.
- The cooking count follows the orders until a volunteer starts the morning, which today's screen tells them to do before they cook. After that, a new, changed or resumed order counts from the next day.
- If the church stops serving on a weekday, orders for it are kept, and count again if it comes back. Until then their owners can still see and cancel them.
- A portion that's given up on the day is still cooked, and is spare, even if its order then changes, rests or is disabled. One that's skipped on an earlier day isn't cooked.
- A portion that was given up can be taken back until closing, while one of that dish is still spare.
- Closing makes the uncollected portions spare. Spares are handed out, or a hand-out undone, until the counter is cleared or the day ends.
- A morning can't be started until the one before it is closed. One that's never started counts against nobody.
- A morning that has been started can be called off instead of closed. That counts as a day when the kitchen was closed.
- A tick can be corrected until the next morning starts, unless its own was called off. After closing, ticking someone off takes one of the spares, and is refused if there's none of their dish. The refusal says to add one to what was cooked first.
- What was cooked can be corrected, by "One more" and "One fewer", while today's morning is being served. Once a morning is closed or cleared, it can be corrected until the next one starts, whatever the date. It can't be for one that was called off, or one from an earlier day that's still open. "One fewer" needs a portion left over.
- A correction offers nothing at the door once the counter is cleared or the day has ended.
- A member is sent an email, in Korean and English, when their order begins to rest. If the mail is held up, it's only sent while the order is still resting.
- Resuming starts the count of misses again from nothing. An order that isn't resting can't be resumed.
- Days away and kitchen closures can be set up to a year ahead, and not for a day that has passed.
- Before the start, and while a morning is being served, today's list doesn't show anyone's earlier misses, since people in line can see it. Other days' lists and the Orders screen do, and the question at closing names who'll be marked.
- From closing until the day ends, today's whole list is folded away, and the counts and the buttons for spares stay in view. "Show the list" opens it on that one screen. It folds again when that screen is reloaded or left, or "Hide the list" or "Hand out a spare" is pressed on it.
- Members may share a name. Where another member who isn't disabled has the same one, ignoring spaces, invisible characters and letter case, volunteers see the email address with it: on the tile and its buttons' spoken labels, in the question at closing, and on the Orders screen. That's so even if the namesake has no portion that day. Other names have no address there.
- The reason for closing the kitchen is shown to everyone, including visitors.
- A disabled member's order is left out of any count that hasn't been fixed yet.

### Decided by the owner
- A breakfast is one dish. A member chooses porridge or rolls for each weekday, and gets one portion.
- A late tick cancels a miss. If it was the third, the order isn't resting after all, without its owner pressing anything.
- While a morning is being served, a volunteer may give up a portion for a member who phones. It counts as given up by the member.
- The door's total rises at closing by the number that weren't collected, even with one order. So someone who knows who ordered can sometimes tell who missed.
- Until closing the door shows each dish's spares, and from then on only the total.
- A portion that's given up before its order rests is still cooked, as a spare.
- A breakfast that's collected on a morning that's then called off wipes out earlier misses, although the day is shown as closed.
- Anyone with an email address may join, and a volunteer can disable them. For now an order needs an address, though anyone can be handed a spare.
