# Notes

## Rules that must always hold

### Who's going
1. Everyone shown as going has a seat, in their own car or in the car of a driver who's going. No car has more riders than its driver offered seats for. On a hike that's still to come, they and their driver are in the club.
2. The group is never over its limit, and drivers count toward that.
3. Everyone who has signed up is in one car, on hold, or on the waiting list, which is in order of sign-up.
4. No rider goes while someone who signed up earlier waits. A driver only moves ahead when the riders who are going would fill the earlier cars.
5. Nobody waits while the group has a place that they could get to.
6. When a driver withdraws, those who lose their seats are the latest riders, and they go to the front of the waiting list, in order.
7. Nobody loses their place because someone else signs up, or because a rider withdraws.
8. The number of people that one more driver would bring along is what really happens when one signs up.

### Who may do what
9. Nobody can make, change or withdraw another member's sign-up or seat offer. That goes for leaders and admins too.
10. Nobody jumps the queue. A new sign-up goes to the back, and changing one keeps its turn. No series of a waiting member's own changes gets them a place at the cost of someone who signed up earlier. So while a group is full, a waiting member's change is refused if it would cost anyone their place.
11. Only a leader posts a hike, and in their own name. Only that leader or an admin edits or cancels it.
12. Once a hike has set off or been canceled, neither it nor its sign-ups change. It keeps its lists and its cars, whoever leaves or returns later.

### Who may see what
13. A visitor, or a newcomer who hasn't been let in, sees no hikes and no members.
14. A phone number is seen only by its owner, the people in their car and their hike's leader. While a leader is signed up, their own is seen by everyone who's going. That ends when the hike is canceled, or a day after it sets off. While someone is out of the club, nobody else sees their number.
15. Only leaders and admins see email addresses. No email gives anyone's number or address.

### The record
16. A hike's history says who really did what, and when. It misses no change that can move people, and nobody can rewrite it.
17. A member, leader or admin can't change their name to one that another of them has, even one who's disabled or invited. Capitals and extra spaces are ignored.

### Whose car
18. A rider who's still going only changes car by their own move, by a swap that both agreed to, or because that car can no longer carry them.
19. Which car anyone is in never affects who's going, the waiting list or anyone's seat offer.
20. Nobody moves, asks for a swap, answers or takes one back for someone else. That goes for drivers, leaders and admins too.
21. Only its two riders see a request to swap. It ends for good once either leaves their car, or the hike closes.
22. Leaving a car at home never changes who's going or the waiting list, and moves nobody else.
23. It happens whole or not at all, and only the driver can do it.

### Joining and coming back
24. A leader can read a newcomer's whole address before letting them in, on any screen that's 320 pixels or wider.
25. Nobody comes back to the club without being told that a coming hike of theirs was canceled or moved meanwhile, or that they're waiting for it.

| Who | May |
|-|-|
| Visitor | Create an account, sign in and reset their password |
| Newcomer | Set their own name and phone number, while they wait for a leader to let them in |
| Member | See every hike with its cars and its waiting list. Sign up, change their own sign-up and withdraw. Move to an empty seat, swap with another rider, or leave their empty car at home |
| Leader | Also post hikes, and edit or cancel their own. Let newcomers in, and invite or disable members |
| Admin | Also edit or cancel any hike, and give roles. Admins can demote or disable each other |

## Other rules that a user would notice
- A group's limit is from 2 to 60, and a driver offers from 1 to 8 spare seats.
- If no seat is free, a driver may take the last place and bring nobody.
- Posting a hike signs its leader up first, as a rider or a driver. They count toward the limit, and need a seat like anyone else. A leader who withdraws still manages the hike.
- A rider stays in their car while its driver is driving and going. If it has too few seats, its latest riders by sign-up leave it. Riders with no car are then seated in order of sign-up, each in the earliest driver's car that has an empty seat. A car lists its riders in order of sign-up.
- Someone who waits, drives, withdraws or goes on hold has no claim on their old car.
- A hike from before cars were kept starts with the cars that it showed then.
- On an open hike, a rider who's going may move to an empty seat in another car that's going, even if the group is full. If the seat has gone, they keep their own.
- They may also ask a rider in another car to swap, who accepts or declines. The asker may take it back. A rider has one request out per hike, so a new one replaces it, and may receive several.
- Asking is refused if the other rider has changed car since the screen was drawn. Answering or taking back a request that has ended is refused.
- A request shows beside the reader's own place, and by the other rider in the car lists. The list of hikes flags one that awaits the reader's answer.
- On an open hike, a driver who's going and has no riders is offered "Ride here instead" on each other car that has an empty seat, even if the group is full, unless someone who signed up earlier is waiting, and then the page says why. Once they confirm, their offer ends and they ride in that car, with the same place, turn and note. Just their new driver is emailed.
- That's refused if the seat has gone, or a rider has joined their car. Each refusal says why, and leaves their offer as it was.
- A driver who moved ahead keeps that place when riders move out of the earlier cars, so someone who waits may see an empty car beside a driver who passed them.
- A driver who moved ahead can lose that place again: when someone who's going offers more seats, or when an earlier rider offers a car while the group has empty places.
- Someone who withdraws and signs up again goes to the back.
- After 20 sign-ups, changes of seats, withdrawals, moves, requests to swap and cars left at home on one hike in 24 hours, a member can't sign up for it, offer more seats, move, ask or leave their car at home until some are a day old. They can always withdraw, or use the Change form to offer fewer seats, ask for a seat or change their note. Answering and taking back never count, and are never limited.
- A leader may lower the limit below the number who are going. The list is then worked out again.
- A hike can't be posted for, or moved to, a time that has passed. Canceling one can't be undone.
- Each hike has a history of who did what, who got or lost a place by it, and who changed car, and to whose. Each move, accepted swap and car left at home adds one line. Every member sees its latest 200 lines.
- Each forecast says who'd change car. There and in the history, that includes a driver who becomes someone's rider.
- People get an email when someone else's change gives or costs them a place, moves the time or the meeting place, or cancels the hike. A leader or admin also gets one for what they do to their own place or car on the People screen.
- When someone else's change gives a rider a new driver, they're emailed that name. When it changes a going driver's riders, the driver is emailed the new list. "You have a place" gives those names too, so a change sends a person at most one email per hike about their place or car.
- A request is emailed to the rider who's asked, and a decline to the asker.
- A mail that's held up is dropped once it's no longer true, or the car or request that it names no longer stands. "You have a place" names the car as it is when the mail is sent. A decline is dropped once the asker has left their car, or has a new request out to the same rider.
- Someone who is disabled, or whom an admin makes a newcomer again, is out of the club. They get no mail about hikes, and their sign-ups for open hikes are on hold.
- A sign-up that's on hold keeps its turn, seats and note, and the hike lists it under "On hold". Cars, the waiting list, counts, forecasts and who sees whose number are worked out without it. When its owner is back, it counts again at its old turn, even if that costs someone a place.
- Going on hold and coming back each add a line to the history, with the usual emails. A member who comes back gets one too, which says that they have a place or that they're on the waiting list. Neither counts toward anyone's 20 changes.
- Someone who comes back is also told what they missed of each hike on which they were on hold, unless its time has passed. If it was canceled, they get just "Canceled". Otherwise they get one "New time or meeting place" if either was changed, however often, and even if it was changed back. Coming back again repeats neither, but if they're out again before that mail can be sent, it waits for their next return.
- Anyone who was out before there were holds goes on hold as the server starts, one person after another. So someone whom that moves twice may get an email that only confirms where they stand. The lines say that "The app" did it, since who put them out wasn't saved.
- A leader who is demoted no longer manages their hikes, and sees just the numbers that a member would.
- Leaders are trusted. They can post, edit and invite without limit, and may enable a member whom an admin disabled.
- Numbers are shown as soon as people share a car, however far off the hike is.
- People who share a name can still change their number, and the capitals and spaces in that name.
- Times are entered and shown in the time zone of the reader's device.
