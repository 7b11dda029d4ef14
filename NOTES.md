# Notes

## Rules that must always hold

### Who's going
1. Everyone shown as going has a seat, in their own car or in the car of a driver who's going. No car has more riders than its driver offered seats for. On a hike that's still to come, they and their driver are in the club.
2. The group is never over its limit, and drivers count toward that.
3. Everyone who has signed up is in one car, on hold, or on the waiting list, which is in order of sign-up.
4. No rider goes while someone who signed up earlier waits. A driver only moves ahead when the riders who are going would fill the earlier cars.
5. Nobody waits while the group has a place that they could get to.
6. When a driver withdraws, those who lose their seats are the latest riders, and they go to the front of the waiting list, in order.
7. Nobody loses their place because someone else signs up, or because a rider withdraws.
8. The number of people that one more driver would bring along is what really happens when one signs up.

### Who may do what
9. Nobody acts for another member, not even a driver, a leader or an admin. That covers making, changing or withdrawing a sign-up or a seat offer, moving, leaving a car at home, and making, answering or taking back a request to swap.
10. Nobody jumps the queue. A new sign-up goes to the back, even after a withdrawal, and changing one keeps its turn. No series of a waiting member's own changes gets them a place at the cost of someone who signed up earlier. So while a group is full, a waiting member's change is refused if it would cost anyone their place.
11. Only a leader posts a hike, and in their own name. Only that leader or an admin edits or cancels it.
12. Once a hike has set off or been canceled, neither it nor its sign-ups change. It keeps its lists and its cars, whoever leaves or returns later.

### Who may see what
13. A visitor, or a newcomer who hasn't been let in, sees no hikes and no members.
14. A phone number is seen only by its owner, the people in their car and their hike's leader. While a leader is signed up, their own is seen by everyone who's going. That starts however far off the hike is, and ends when it's canceled, or a day after it sets off. While someone is out of the club, nobody else sees their number.
15. Only leaders and admins see email addresses. No email gives anyone's number or address.

### The record
16. A hike's history says who really did what, and when. It misses no change that can move people, and nobody can rewrite it.
17. A member, leader or admin can't change their name to one that another of them has, even one who's disabled or invited. Capitals and extra spaces are ignored, within the limits that README.md gives.

### Whose car
18. A rider who's still going only changes car by their own move, by a swap that both agreed to, or because that car can no longer carry them.
19. Which car anyone is in never affects who's going, the waiting list or anyone's seat offer.
20. Only its two riders see a request to swap. It ends for good once either leaves their car, or the hike closes.
21. Leaving a car at home happens whole or not at all. It never changes who's going or the waiting list, and moves nobody else.

### Joining and coming back
22. A leader can read a newcomer's whole address before letting them in, on any screen that's 320 pixels or wider.
23. Nobody comes back to the club without being told that a coming hike of theirs was canceled or moved meanwhile, or that they're waiting for it.

## Other rules that a user would notice

### Roles
| Who | May |
|-|-|
| Visitor | Create an account, sign in and reset their password |
| Newcomer | Set their own name and phone number, while they wait for a leader to let them in |
| Member | See every hike with its cars and its waiting list. Sign up, change their own sign-up and withdraw. Move to an empty seat, swap with another rider, or leave their empty car at home |
| Leader | Also post hikes, and edit or cancel their own. Let newcomers in, and invite, disable or enable members, even one whom an admin disabled. Leaders are trusted, so they can post, edit and invite without limit |
| Admin | Also edit or cancel any hike, and give roles. Admins can demote or disable each other |

### Hikes and places
- A group's limit is from 2 to 60, and a driver offers from 1 to 8 spare seats. A leader may lower the limit below the number who are going, and the list is then worked out again.
- A hike can't be posted for, or moved to, a time that has passed. Times are entered and shown in the time zone of the reader's device.
- Posting a hike signs its leader up first, as a rider or a driver. They count toward the limit, and need a seat like anyone else. A leader who withdraws still manages the hike. One who is demoted doesn't, and sees just the numbers that a member would.
- If no seat is free, a driver may take the last place and bring nobody.
- A driver who moved ahead keeps that place when riders move out of the earlier cars, even if one is left empty. They can lose it when someone who's going offers more seats, or when an earlier rider offers a car while the group has empty places.
- After 20 sign-ups, changes of seats, withdrawals, moves, requests to swap and cars left at home on one hike in 24 hours, a member can't sign up for it, offer more seats, move, ask or leave their car at home until some are a day old. They can always withdraw, or use the Change form to offer fewer seats, ask for a seat or change their note. Holds, answers and taking back never count, and are never limited.
- A member's change, withdrawal, move, request or leaving of their car is refused if they've signed up again since their screen was drawn.
- The history says who got or lost a place by each change. Both it and each forecast say who changes car, and to whose, including a driver who becomes a rider. Each move, accepted swap, car left at home, and start or end of a hold adds one line. Every member sees the latest 200, with people's present names.

### Cars
- If a car has too few seats, its latest riders by sign-up leave it. Riders with no car are seated in order of sign-up, each in the earliest driver's car that has an empty seat, and a car lists its riders in that order. Someone who waits, drives, withdraws or goes on hold has no claim on their old car.
- A rider who's going may move to an empty seat in another car that's going, even if the group is full. If the seat has gone, they keep their own.
- They may also ask a rider in another car to swap, unless that rider has changed car since the screen was drawn. A rider has one request out per hike, so a new one replaces it, and may receive several. Until a request ends, the other rider may accept or decline it, and the asker may take it back.
- A request shows beside the reader's own place, and by the other rider in the car lists. The list of hikes flags one that awaits the reader's answer.
- A driver who's going and has no riders is offered "Ride here instead" on each other car that has an empty seat, even if the group is full. If someone who signed up earlier is waiting, the page says why it isn't offered. Once they confirm, their offer ends and they ride in that car, with the same place, turn and note. That's refused, with the reason, if the seat has gone or a rider has joined their car.

### Holds
- While someone is out of the club, each of their sign-ups for an open hike is listed under "On hold", and keeps its turn, seats and note. Cars, the waiting list, counts, forecasts and who sees whose number are worked out without it. When they're back, it counts again at its old turn, even if that costs someone a place.
- Anyone who was out before there were holds goes on hold as the server starts, one person after another. So someone whom that moves twice may get an email that only confirms where they stand. The lines say that "The app" did it, since who put them out wasn't saved.

### Email
- People are emailed when someone else's change gives or costs them a place, gives them a new driver or new riders, moves the time or the meeting place, or cancels the hike. A leader or admin is also told what a hold of their making does to their own place or car. "You have a place" names the driver or the riders too, so a change sends a person at most one email per hike about their place or car.
- A request to swap is emailed to the rider who's asked, and a decline to the asker.
- Someone who's out of the club gets no mail about hikes. When they're back, they're told of each open hike that they have a place or that they're on the waiting list. They're also told, once, what they missed of each hike whose time hasn't passed. That's just "Canceled" if it was, and otherwise one "New time or meeting place" if either was changed, however often, and even if it was changed back. If they're out again before that news can be sent, it waits for their next return.
- A mail that's held up is dropped once it's no longer true, or the car or request that it names no longer stands. A decline is dropped once the asker has left their car, or has a new request out to the same rider. "You have a place" names the car as it is when the mail is sent.
