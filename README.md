# Seats for the Club Hike

A hiking club's trip list, in which the places come from members' cars. A leader posts a hike with a limit, and members sign up as riders or as drivers with spare seats. Everyone sees the cars, the waiting list, and who one more driver would bring along.

Each place goes to the first person in line who can get there. A rider needs a free seat, so when the cars are full, the first waiting driver moves ahead. The app says who a change would move before you make it, emails those people, and keeps a history. Riders keep their car for as long as it can carry them, and can move to an empty seat or agree to swap, none of which changes who's going. Nor does a driver who has no riders leaving their car at home, to ride in another. People who share a car see each other's phone numbers. While someone is disabled or a newcomer again, their sign-ups are on hold, and the places are worked out without them. When they're back, they're emailed what they missed. But a mail that was still held up when its reader left the club is dropped, and isn't sent when they're back. NOTES.md has all the rules.

A member, leader or admin can't change their name to that of another, ignoring capitals and extra spaces. That check has limits. It doesn't catch names that only look alike, as with a letter from another alphabet or an invisible character. A newcomer may choose any name, and a leader may invite someone under any name, so leaders should look at those first. People who already share a name keep it. The history shows people's present names.

A phone number is saved and shown as it was typed, and is a link to call it. A "(0)" isn't dialed, unless it starts the number. One that may be two numbers is plain text: if it has a slash, a + after a digit, or too many digits, which is over 15 after a leading + or 00, and otherwise over 12. So is one that has a bracket with a 0 and then more digits after its country code, such as `+44 (020) 7946 0000`, since only some countries dial that 0. Those checks have limits. Two very short numbers can still pass for one, and a 0 outside brackets is dialed as typed.

## Starting it

    ADMIN_EMAIL=you@example.com ADMIN_PASSWORD=a-long-password stet run --watch

Open http://127.0.0.1:8081, sign in as that admin, and post a hike. Under People, invite members and leaders, or let in those who have made their own accounts. `stet run` prints the mail that it would send. The server starts with no settings too, but then nobody can let anyone in. Any admin can demote or disable another.

`stet prove --thorough` and `stet test --thorough --scripts` check it. The tests and `stet run --watch` need Node 22.15 or later, and a few tests need Chromium. Run `stet accept` after changing a saved type.

## What's proved, and what's only tested

A number such as (4) is that of a rule in NOTES.md. The proofs are about calls that don't panic, and they trust Stet's store and sign-in.

### Proved

**Who's going,** for any sign-ups and any limit (seating.stet, promises.stet and standings.stet in share/):
- Every rider who's going has a seat, and the group, with its drivers, is within the limit (1, 2).
- Everyone who has signed up is going, waiting or on hold, and is listed once. No rider passes anyone who signed up earlier, and the waiting list is in order (3, 4).
- A driver goes if, and only if, the people ahead couldn't fill the group. They only move ahead when the riders who are going would fill the earlier cars (4).
- No place stays empty that someone waiting could get to (5).
- When a driver withdraws, no other driver loses their place. Any riders who do are the latest, and head the waiting list in order (6).
- Neither a new sign-up nor a rider's withdrawal costs anyone else their place (7).
- One more driver brings exactly the riders who were forecast (8).
- While the group has empty places, a waiting rider's offer of a car costs nobody earlier their place. While it's full, no series of changes to their own seats gets a waiting member in (10). A series in which they withdraw and sign up again is only tested.
- The server sends a hike's page those lists, and each member is told where they stand in them: driving, in whose car, or how far down the waiting list.

Rules 6, 7, 8 and 10 are proved of a list that loses one person, gains one at the back, or has one offer changed. It's also proved that withdrawing, signing up or changing seats saves only that member's sign-up. The step between the two, that the hike's list then changes in just that way, is only tested.

**Who's in which car** (lineups.stet and car_promises.stet in share/):
- Every rider who's going is in exactly one car that's going, and no car has more riders than its driver offered seats for (1, 3).
- While a rider and their driver are both going, the rider keeps that car, unless its earlier riders take all its seats. Nobody is put out of a car that then goes with an empty seat (18).
- After a move, only the mover has changed car. After a swap, only its two riders have (18).
- A hike with no saved cars, such as one from before cars were kept, fills each car in turn, in order of sign-up. There, a driver only moves ahead when every car but the last is full (4).

Once a hike has saved cars, which empty seat a rider with no car is given is only tested.

**What nobody can do,** by any call to the server. These are also checked on each save (src/state.stet):
- Make, change or withdraw another member's sign-up or seat offer, or change their phone number (9).
- Sign up as a newcomer, put a new sign-up ahead of an older one, or change a sign-up's turn (10).
- Post a hike without being a leader, or change one without being its leader or an admin (11).
- Change a hike that has set off or been canceled, or its sign-ups, cars, requests to swap or holds (12).
- Ask for a swap in another's name (20).
- Put a sign-up on hold while its owner is in the club, or take it off hold while they're out.
- Move or cancel a hike without keeping that news for everyone who's on hold, or drop such news while they're out (25).
- Edit or remove a line of history, or add one that's wrong about who did what, or when (16).
- Sign up, withdraw, cancel, start or end a hold, or change seats, cars, the limit, the time or the place, without adding a line of history (16). That doing two of those at once adds two lines is only tested.

**Posting, editing and canceling a hike, and signing up, changing and withdrawing** (src/leading.stet and src/sign_ups.stet):
- Each is accepted whenever it's allowed and the screen is up to date, and saves what was asked for. That other hikes' details are left alone is only tested.
- Nobody gets an earlier person's place by changing their own seats, and nobody who's waiting for a full group costs anyone a place that way (10). Both are checked on every call, and the change is refused. That nobody but a rider who's waiting for a full group is refused for this is only tested.
- After a sign-up, a withdrawal, or a change of seats or limit, riders keep their cars as above. A request to swap ends if, and only if, one of its riders has left their car (18, 21). The same goes for the start or end of a hold.
- After a sign-up, a withdrawal, or a change of seats or limit, news of a place is queued for exactly those who got or lost one. A new time or place, or a cancellation, is queued for everyone who has signed up and isn't on hold. Neither is queued for whoever made the change.

**Moving and swapping** (src/seats.stet):
- Neither changes who's going, the waiting list or anyone's seat offer (19).
- On an open hike, a rider who's going can move to an empty seat in another car that's going, or ask a rider in another car to swap. Nobody else can, and nobody can do it for them (18, 20).
- A new request replaces the asker's last one.
- Only the rider who was asked can accept or decline, and only the asker can take a request back. They can while the request stands and the hike is open, however many changes they've made (20, 21).
- Accepting exchanges the two seats. Asking, declining and taking back change no car, and add no history.

**Leaving a car at home** (src/empty_cars.stet and share/empty_car_promises.stet):
- On an open hike, a driver who's going and has no riders can take an empty seat in another car that's going, unless someone who signed up before them is waiting (4). Nobody else can, and nobody can do it for them (23).
- Afterward the same people are going, the waiting list is the same, and the driver rides in the car that they chose. Nobody else has changed car (22).
- Their offer ends, and they keep their turn and note. No other sign-up changes, and a refusal changes nothing (23).

A move, a request and leaving a car are also refused if the member has used their 20 changes, or has signed up again since their screen was drawn.

**Holds** (src/holds.stet):
- After someone is disabled, enabled or given a role, their sign-ups for open hikes are on hold if, and only if, they're now out of the club (1). That assumes that their holds were right before. The compiler checks that no other code does those three things.
- When someone comes back, mail is queued for each hike that has news kept for them, unless its time has passed. It says "Canceled" if the hike is, and otherwise "New time or meeting place". None is left for their next return (25).
- When someone's hold is ended by someone else, and they're then on the waiting list, a mail that says so is queued for them (25).

The rest of "everyone who's going is in the club" is only tested: which accounts count as out, that someone who's out can't sign up, and that those who were already out go on hold as the server starts. Of missed news, it's only tested that it's kept just for those who missed it, that it's queued just once, and that it's kept again if its reader is out before it can be sent.

**Who sees what** (src/privacy.stet). This covers what the server answers when a page asks for hikes, a history or the reader's own details, including a refusal. It doesn't cover the People screen, or how long an answer takes.
- A newcomer learns nothing but their own name and number. If they try any of the changes to a hike above, the refusal tells them nothing either (13).
- No answer reveals a phone number to someone who may not see it, which is everyone else once its owner is out of the club (14). The compiler checks that only two functions can read a saved number.
- Whatever their role, a reader learns only of the requests to swap that were picked out as theirs (21). Picking out the right ones, so that only its two riders see a request, is only tested.

### Only tested
- Everything that the page shows, including its other forecasts, which hikes are listed, and which numbers are links. That People shows whole addresses (24) and roles is tested in Chromium, at a sample of widths from 320 to 1,400 pixels.
- Counting a member's 20 changes in a day. The proofs above take that count as given.
- The rest of the mail: sending it, its words, that a change queues no other news, and all mail about cars and requests, or about a place that a hold gives or costs. Every mail about a hike is checked before it's sent, to see that it's still true and that its reader is still in the club. That those checks are made is proved, and that they're right is only tested.
- Who sees email addresses (15). The compiler does check that only src/people.stet and src/hike_mail_sender.stet can look up an account, and it's proved that a mail about a hike looks up only its reader's.
- That people do see the numbers that they may, that no change copies a number or an address to where others see it, and that no change gives away someone else's request to swap.
- That visitors are refused, and who may invite, let in, disable or give roles.
- That a name that's taken is refused, and no other (17).
- Whom a line of history lists as having got or lost a place or changed car, and the names that it's shown with.
- That leaving a car at home adds just one line of history, and the words of its refusals.
- The whole server, against a paper list: the cars, the requests, the holds, the history, the mail and the numbers (src/paper_list.tests).
- Eight races of four actions, each in all 24 orders of arrival, and in a sample of the ways that the server's tasks can interleave (src/races.tests).
- What each return to the club sends, against what the hikes' pages showed meanwhile, and with the relay down or in a race (src/missed_news.tests).
- Old screens, lost replies, crashes and restarts.

## The code
Start with share/seating.stet for who's going, and share/lineups.stet for whose car they're in. Both the server and the page use those. In src/, state.stet has the data and its rules, access.stet says who may see and do what, holds.stet keeps the holds in step with the accounts, and the other files export what the screens in site/src/ call.

The page uses Stet's look, data_table, tabs, menus, dialog, toasts, relative_time, avatar and icons. The waiting list is a plain numbered list and not a data_table, since its order is the point and mustn't be sorted away. The short list of those on hold is drawn in the same way. The cars have buttons and not a sortable board, since riders may only move themselves, and a swap waits for an answer.

## Putting it online
Stet's pages are experimental.

Take a backup before you upgrade, since an earlier release refuses the data once this one has saved something that's new to it, such as news that someone has missed. What people missed under an earlier release isn't sent. If the release didn't keep cars, each hike starts with the cars that it showed, with no line or email. If the release had no holds either, the first start puts those who are already out on hold, and emails the people whom that moves.

For a hosting service, run `stet release --verify --target x86_64-linux-gnu` and then `stet deploy docker`, which adds a Dockerfile and out/backup. Ship everything in out/, and give it these settings. `stet doc DEPLOY BACKUPS` has the rest.
- HOST=0.0.0.0 serves other machines, and PORT is 8080 by default. HOSTS lists the names that people call it by, separated by commas, such as notes.example.com or a router's nas.lan or nas.fritz.box. The server refuses any other, apart from an address or a local name such as localhost.
- STET_BEHIND_PROXY=https says that a proxy in front of it handles TLS. With no proxy, as on a local network, set it to `none`. Passwords and cookies then travel unencrypted.
- DATA is the folder that it saves in, which has to be on a disk that lasts. After the first start, set DATA_THERE=1, so that it won't start empty if that disk is missing. Back it up with `out/backup --from FOLDER --to NEW_FOLDER`, and never with cp.
- ADMIN_EMAIL and ADMIN_PASSWORD add an admin. Use an address that's yours, since its mail can reset the password. If no admin can sign in, a new address adds another.
- SMTP is the mail relay's HOST:PORT, and SMTP_LOGIN is user:password@HOST if it needs a login. MAIL_FROM is the sender's address, and SITE_URL is where a mail's links lead.
