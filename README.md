# Seats for the Club Hike

A hiking club's trip list, in which the places come from members' cars. A leader posts a hike with a limit, and members sign up as riders or as drivers with spare seats. Everyone sees the cars, the waiting list, and who one more driver would bring along.

Each place goes to the first person in line who can get there. A rider needs a free seat, so when the cars are full, the first waiting driver moves ahead. The app says who a change would move before you make it, emails those people, and keeps a history. Riders keep their car for as long as it can carry them, and can move to an empty seat or agree to swap, none of which changes who's going. Nor does a driver who has no riders leaving their car at home, to ride in another. People who share a car see each other's phone numbers. While someone is disabled or a newcomer again, their sign-ups are on hold, and the places are worked out without them. NOTES.md has all the rules, and the open questions.

A member, leader or admin can't change their name to that of another, ignoring capitals and extra spaces. That check has limits. It doesn't catch names that only look alike, as with a letter from another alphabet or an invisible character. A newcomer may choose any name, and a leader may invite someone under any name, so leaders should look at those first. People who already share a name keep it. The history shows people's present names.

## Starting it

    ADMIN_EMAIL=you@example.com ADMIN_PASSWORD=a-long-password stet run --watch

Open http://127.0.0.1:8081, sign in as that admin, and post a hike. Under People, invite members and leaders, or let in those who have made their own accounts. `stet run` prints the mail that it would send. The server starts with no settings too, but then nobody can let anyone in. Any admin can demote or disable another.

`stet prove --thorough` and `stet test --thorough --scripts` check it. The tests and `stet run --watch` need Node 22.15 or later, and a few tests need Chromium. Run `stet accept` after changing a saved type.

## What's proved, and what's only tested

The numbers are those of the rules in NOTES.md. The proofs are about calls that don't panic, and they trust Stet's store and sign-in.

**Who's going** is proved for every queue and limit (seating.stet, promises.stet and standings.stet in share/):
- There's a seat for every rider who's going, and the group with its drivers is within the limit (1, 2).
- Nobody is lost or listed twice, no rider passes anyone who signed up earlier, and the waiting list is in order (3, 4).
- A driver goes just when the people ahead couldn't fill the group, and only moves ahead when the riders who are going would fill the earlier cars. No place stays empty that someone waiting could get to (4, 5).
- When a driver withdraws, no other driver loses their place. Any riders who do are the latest, and head the waiting list in order (6).
- Neither a new sign-up nor a rider's withdrawal costs anyone else their place (7).
- One more driver brings exactly the riders who were forecast (8).
- While a group has empty places, whatever car a waiting rider ends up offering, everyone earlier who was going still goes. While it's full, a waiting member's change that puts nobody out lets nobody in, so no series of those does (10). A series with a withdrawal and a new sign-up in it is only tested.
- A member's standing is the one that the plan gives them: driving, in that driver's car, or at that position on the waiting list.

A hike's queue is proved to have each of its saved sign-ups that isn't on hold once, in order, with its own turn and seats, and nobody else's. The hike's page is sent the plan and the cars for that queue, and the rest as on hold. Rules 6 to 8 and 10 compare a queue with the same one, less one person, with one more at the back, or with one offer changed. That a mutation makes just that queue is only tested, though what it saves is proved.

**Who's in which car** is proved for every queue, whatever cars were saved (lineups.stet and car_promises.stet in share/):
- Every rider who's going is in exactly one car that's going, and no car has more riders than its driver offered seats for (1, 3).
- A rider who's still going stays with a driver who is too, unless that car's earlier riders take all its seats. Nobody is put out of a car that then goes with an empty seat (18).
- A move changes only the mover's car, and a swap only exchanges the two riders'. Both leave cars that fit, and saved cars that fit are shown as they were saved (18).
- A hike with no saved cars, such as one from before cars were kept, fills each in turn with the riders in order of sign-up. On such a hike, a driver only moves ahead when every car but the last is full (4).

Once a hike has saved cars, which empty seat a rider with no car is given is only tested.

**What may be saved** is proved for every mutation, and checked again on each save (src/state.stet):
- Nobody makes, changes or withdraws another member's sign-up or seat offer, or changes their phone number. A newcomer doesn't sign up (9).
- A new sign-up is behind every saved one, and changing one keeps its turn (10). That the saved turns come before the next one is also checked when a new release starts.
- Only a leader posts a hike, and only that leader or an admin changes it (11).
- A hike that has set off or been canceled doesn't change, and nor do its sign-ups, its cars, its requests to swap or who is on hold (12).
- Nobody asks for a swap in another's name (20).
- A sign-up only goes on hold while its owner is out of the club, and only comes off once they're back.
- No line of a history is edited or removed. A new one says who really did what, and when. Each sign-up, withdrawal, cancellation, start or end of a hold, and change of seats, cars, limit, time or place adds one (16). That a save which does two of those adds two lines is only tested.

**What the six mutations of hikes and sign-ups do** is proved (src/leading.stet and src/sign_ups.stet). A new one needs its own claims.
- Each accepts every request that's allowed and comes from an up-to-date screen, and saves what was asked for. Counting a member's 20 changes in a day is only tested, and so is that the other hikes' details are left alone.
- Nobody's change of seats gets them a place at the cost of someone who signed up earlier, and nobody who's waiting for a full group costs anyone a place (10). Both are checked on every call, which is refused if it would. That only a rider who's waiting for a full group is ever refused for those is only tested.
- A sign-up, a withdrawal, or a change of seats or limit seats the riders starting from the cars that were shown, and ends the requests of just those who left theirs (18, 21). So does each start or end of a hold.
- A sign-up, a withdrawal, or a change of seats or limit queues news of a place for just the others who went from waiting to going, or back. A new time or place, or a cancellation, is queued for everyone else on the hike who isn't on hold. Before each such mail is sent, it's checked that it's still true and that its reader is still in the club. No account but theirs is looked up. Those two checks, the mail queue and the sending are only tested, and so is that a change queues no other news. So is all mail about cars and requests: who gets it, whom it names, and when it's dropped.

**What the five mutations of moving and swapping do** is proved (src/seats.stet):
- None changes a sign-up, a hold or a hike, which are all that decide who's going (19).
- A move is accepted just from a rider who's going, on an open hike, with changes left and their present sign-up, to an empty seat in another car that's going. It moves only its caller (18, 20).
- A request is accepted on the same terms, to a rider in another car. It replaces the asker's last one, and changes no car or history.
- Only the rider who was asked can accept or decline, and only the asker can take it back, however many changes they've made. The request has to be saved still, and the hike open (20, 21). Accepting exchanges the two seats, and the other two change no car or history.

**Leaving a car at home** is proved (src/empty_cars.stet and share/empty_car_promises.stet):
- It's accepted just from a driver who's going and has no riders, on an open hike, with changes left and their present sign-up, for an empty seat in another car that's going, and with nobody waiting who signed up before them. That last one is needed, since they couldn't otherwise go as a rider while that person waits (4).
- In the lists that are shown afterward, the same people are going, the waiting list is the same, and the driver rides in the car that they chose. Nobody else has changed car (22).
- It ends its caller's offer, keeps their turn and note, and changes no other sign-up. A refusal changes nothing (23).

Its mail, the words of its refusals, that it adds just one line of history, and that it counts toward the 20 are only tested.

**Holds** (src/holds.stet). It's proved that disabling, enabling or giving a role leaves that person's sign-ups for open hikes on hold just if they're now out, so long as their holds were right before (1). The compiler checks that no other code does those three things. The rest of "everyone who's going is in the club" is only tested: which accounts count as out, that someone who's out can't sign up, and that those who were already out go on hold at a start. So is the mail about a hold.

**Who sees what** is proved of the queries listed in src/privacy.stet, along with their refusals, but not their timing. The queries for leaders aren't among them.
- What a newcomer gets depends on nothing that's saved but their own name and number. The twelve mutations above refuse them in the same words whatever is saved (13).
- Giving, changing or removing a phone number changes no reply to anyone who may not see it, which is everyone else once its owner is saved as out of the club (14). The compiler checks that only two functions can read a saved number.
- The saved requests between other people change no reply to anyone, whatever their role (21). That nothing else gives one away, such as the count of someone's changes, is only tested.
- Rule 15 isn't proved. The compiler checks that only src/people.stet and src/hike_mail.stet can look up an account, which is where an address is kept. That those two show none to a member is only tested.

Also only tested:
- Everything that the page shows, including its other forecasts, and which hikes are listed.
- That visitors are refused, and who may invite, let in, disable or give roles.
- That a name that's taken is refused, and no other (17).
- That people do see the numbers that they may, and that no mutation copies a number or an address to where others see it.
- Who a line of history says were moved or changed car, and the names that it's shown with.
- The whole server, against a paper list: the cars, the requests, the holds, the history, the mail and the numbers (src/paper_list.tests).
- Eight races of four actions, each in all 24 orders of arrival, and in a sample of the ways that the server's tasks can interleave (src/races.tests).
- Old screens, lost replies, crashes and restarts.

## The code
Start with share/seating.stet for who's going, and share/lineups.stet for whose car they're in. Both the server and the page use those. In src/, state.stet has the data and its rules, access.stet says who may see and do what, holds.stet keeps the holds in step with the accounts, and the other files export what the screens in site/src/ call.

The page uses Stet's look, data_table, tabs, menus, dialog, toasts, relative_time, avatar and icons. The waiting list is a plain numbered list and not a data_table, since its order is the point and mustn't be sorted away. The short list of those on hold is drawn in the same way. The cars have buttons and not a sortable board, since riders may only move themselves, and a swap waits for an answer.

## Putting it online
Stet's pages are experimental.

Take a backup before you upgrade, since an earlier release refuses the data once this one has saved something that's new to it, such as a car left at home. If the release didn't keep cars, each hike starts with the cars that it showed, with no line or email. If the release had no holds either, the first start puts those who are already out on hold, and emails the people whom that moves.

For a hosting service, run `stet release --verify --target x86_64-linux-gnu` and then `stet deploy docker`, which adds a Dockerfile and out/backup. Ship everything in out/, and give it these settings. `stet doc DEPLOY BACKUPS` has the rest.
- HOST=0.0.0.0 serves other machines, and PORT is 8080 by default. HOSTS lists the names that people call it by, separated by commas, such as notes.example.com or a router's nas.lan or nas.fritz.box. The server refuses any other, apart from an address or a local name such as localhost.
- STET_BEHIND_PROXY=https says that a proxy in front of it handles TLS. With no proxy, as on a local network, set it to `none`. Passwords and cookies then travel unencrypted.
- DATA is the folder that it saves in, which has to be on a disk that lasts. After the first start, set DATA_THERE=1, so that it won't start empty if that disk is missing. Back it up with `out/backup --from FOLDER --to NEW_FOLDER`, and never with cp.
- ADMIN_EMAIL and ADMIN_PASSWORD add an admin. Use an address that's yours, since its mail can reset the password. If no admin can sign in, a new address adds another.
- SMTP is the mail relay's HOST:PORT, and SMTP_LOGIN is user:password@HOST if it needs a login. MAIL_FROM is the sender's address, and SITE_URL is where a mail's links lead.
