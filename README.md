# Seats for the Club Hike

This is a hiking club's trip list, in which the places come from members' cars. A leader posts a hike with a limit on its size, and members sign up as riders or as drivers with spare seats. Everyone sees the cars, the waiting list, and who one more driver would bring along.

Each place goes to the first person in line who can get there. A rider needs a free seat, so when the seats run out, the first waiting driver moves ahead. Riders can move to an empty seat or swap, and a driver with no riders can leave their car at home. The app says who a change would move, emails those people, and keeps a history. Someone who is disabled, or is made a newcomer again, is out of the club, and their sign-ups are on hold until they're back. NOTES.md has the rules in full.

## Try it

Start the server from this folder. It prints each email instead of sending it, on lines that are marked `mail:`.

    ADMIN_EMAIL=you@example.com ADMIN_PASSWORD=a-long-password stet run

1. Open http://127.0.0.1:8080, and sign in with that address and password. Your name is Admin.
2. Under **People**, use **Invite someone** to invite Ann at ann@example.com, Bo at bo@example.com and Cy at cy@example.com. The server prints a link for each of them.
3. Under **Hikes**, press **Post a hike**. Give it a name, a time next week, a meeting place and a limit of 6, and press **Post hike**. You're first on the waiting list, since nobody is driving yet.
4. Open Ann's link, and set her password to `a-long-password`. Press **Sign in with it**, and sign in as her. Open the hike, and press **Sign up**. Then do the same for Bo. Now three people are waiting.
5. Use Cy's link in the same way, but choose **I can drive**, with 2 spare seats. The page says "You'd bring Admin and Ann along." Press **Sign up**.

Cy now drives Admin and Ann, and Bo is first on the waiting list. The server prints a "You have a place" email for each of the two riders.

People can also create their own accounts, and are then newcomers until a leader lets them in. The server starts with no settings too, but then it has no admin, so nobody can let anyone in.

## What's proved, and what's only tested

It's proved that everyone who's going has a seat, that the group is within its limit, and that no rider passes anyone who signed up earlier. It's also proved that nobody can change another member's sign-up or rewrite the history, and that a hike's page gives no phone number to someone who may not see it. What the screens show, the words and sending of email, and who may manage accounts are only tested.

The rest of this section gives the details, with the numbers of the rules in NOTES.md. The proofs are about calls that don't panic, and they trust Stet's store and sign-in.

### Proved

**Who's going** is proved for any sign-ups and any limit.
- Every rider who's going has a seat, and the group, with its drivers, is within the limit. Everyone who has signed up is listed once, as going, waiting or on hold (1, 2, 3).
- No rider passes anyone who signed up earlier, and the waiting list is in order. A driver goes exactly when the people ahead couldn't fill the group, and only moves ahead when the riders who are going would fill the earlier cars. No place stays empty that someone waiting could get to (4, 5).
- When a driver withdraws, only the latest riders lose their places, and they head the waiting list in order. Neither a new sign-up nor a rider's withdrawal costs anyone else their place. One more driver brings exactly the riders who were forecast (6, 7, 8).
- While the group has empty places, a waiting rider's offer of a car costs nobody earlier their place. While it's full, no series of changes to their own seats gets a waiting member in (10). A series in which they withdraw and sign up again is only tested.
- The server sends a hike's page those lists, and tells each member where they stand in them.

Rules 6, 7, 8 and 10 are proved of a list that loses one person, gains one at the back, or has one offer changed. It's proved that each such change saves only that member's sign-up, but it's only tested that the list then changes in just that way.

**Each rider who's going is in exactly one car,** which is going too and has a seat for them (1, 3).
- A rider keeps their car while its driver is going, unless its earlier riders take all its seats. Nobody is put out of a car that then goes with an empty seat (18).
- A hike with no saved cars fills each in turn. Otherwise, which empty seat a rider is given is only tested.
- A move changes only the mover's car, and a swap only its two riders' cars. Neither changes who's going, the waiting list or any offer (18, 19).
- Leaving a car at home ends that offer and seats the driver in the car that they chose. It changes no other sign-up, car or place, and a refusal changes nothing (21).
- A new request to swap replaces the asker's last one. A change of cars ends just the requests of those who left theirs (20).

**No call to the server can do any of these things,** which are also checked on each save.
- Nobody can change another member's sign-up, seat offer or phone number, or ask for a swap in their name (9).
- Nobody can sign up as a newcomer, put a new sign-up ahead of an older one, or change its turn (10).
- Nobody but a leader can post a hike, and nobody but its leader or an admin can change it. Once it has set off or been canceled, nobody can change it or its sign-ups, cars, requests or holds (11, 12).
- Nobody can edit or remove a line of history, or add one that's wrong about who did what, or when. Nobody can sign up, withdraw, cancel, start or end a hold, or change seats, cars, the limit, the time or the place, without adding a line (16). That doing two of those at once adds two lines is only tested.
- No hold starts while its owner is in the club, or ends while they're out. News of a move or a cancellation is kept for everyone who's on hold, and isn't dropped while they're out (23).

**Each change to a hike, a sign-up or a seat is accepted exactly when it's allowed,** and the screen is up to date. It then saves what was asked for.
- Only its own rider or driver can move, answer, take back or leave a car at home (9). That editing a hike leaves other hikes' details alone is only tested, and so is the count of a member's 20 changes in a day.
- Nobody gets an earlier person's place by changing their own seats, and nobody who's waiting for a full group costs anyone a place that way (10). Both are checked on every call. That nobody but a rider who's waiting for a full group is refused for this is only tested.
- After a sign-up, a withdrawal, or a change of seats or limit, news of a place is queued for exactly those who got or lost one. A new time or place, or a cancellation, is queued for everyone who has signed up and isn't on hold. Neither is queued for whoever made the change.

**Holds follow the accounts,** provided that they were right before (1).
- After someone is disabled, enabled or given a role, their sign-ups for open hikes are on hold exactly when they're out of the club. It's only tested which accounts count as out, that those people can't sign up, and that anyone who was already out goes on hold as the server starts.
- When someone comes back, the news that was kept for them is queued, unless the hike's time has passed, and so is a mail if they're on the waiting list (23). It's only tested that news is kept just for those who missed it, is queued just once, and is kept again if they leave before it's sent.

**Answers give nothing away** when a page asks for hikes, a history or the reader's own details. That doesn't cover the People screen, or how long an answer takes.
- A newcomer learns nothing but their own name and number, even from being refused a change to a hike (13).
- No answer reveals a phone number to someone who may not see it (14).
- A reader learns only of the requests to swap that were picked out as theirs (20). Picking out the right ones is only tested.

### Only tested
- Tests read back what the screens show, including the other forecasts, which hikes are listed, which numbers are links, and whom a line of history names as moved. Chromium checks that People shows whole addresses (22) and roles, at a sample of widths from 320 to 1,400 pixels.
- They check the rest of the mail, which is its words, its sending, that no other news is queued, and all news of cars, of requests, and of places that a hold gives or costs. It's proved that a mail about a hike looks up only its reader's account, and is first checked for being out of date or to someone who's out. That those checks are right is only tested.
- They check that visitors are refused, who may invite, let in, disable or give roles, who sees email addresses (15), and which names are refused (17).
- They check that people do see the numbers that they may, and that no change gives away a number, an address or someone else's request.
- They check the words of refusals, and that leaving a car at home adds just one line.
- They compare the whole server with a list that's kept on paper, and try eight races in all 24 orders of arrival, old screens, lost replies, a mail relay that's down, crashes and restarts.

## Limits
- **The name check can be fooled.** It ignores capitals and extra spaces, but doesn't pair Turkish capitals, so `IŞIK` is accepted beside `Işık`. Nor does it catch names that only look alike, as with a letter from another alphabet or an invisible character. A newcomer may choose any name, and a leader may invite someone under any name, so leaders should look at those first. People who already share a name may keep it, and change its capitals and spaces.
- **A call link can be wrong.** A phone number is shown as it was typed, and is a link to call it. A "(0)" isn't dialed, unless it starts the number. A number is plain text if it has a slash, a + after a digit, or too many digits, which is over 15 after a leading + or 00, and otherwise over 12. So is one like `+44 (020) 7946 0000`, with a 0 and more digits in brackets after its country code, since only some countries dial that 0. Two very short numbers can still pass for one, and a 0 outside brackets is dialed as typed.
- **A mail that was still held up when its reader left the club is dropped.** If a hike is moved while the relay is down, and Ann is disabled before it's up again, she never gets that mail, even when she's back.

## Working on it
`stet prove --thorough` and `stet test --thorough --scripts` check the program. `stet run --watch` serves it at http://127.0.0.1:8081, and follows your edits. That and the tests need Node 22.15 or later, and a few tests need Chromium. Run `stet accept` after changing a saved type.

Start with share/seating.stet for who's going, and share/lineups.stet for whose car they're in. AGENTS.md says how the rest fits together.

The page uses Stet's look, data_table, tabs, menus, dialog, toasts, relative_time, avatar and icons. The waiting list and the list of those on hold aren't data_tables, since their order mustn't be sorted away. The cars have buttons and not a sortable board, since riders may only move themselves, and a swap waits for an answer.

## Putting it online
Stet's pages are experimental. For a hosting service, run `stet release --verify --target x86_64-linux-gnu` and then `stet deploy docker`, which adds a Dockerfile and out/backup. Ship everything in out/, and give it these settings.
- HOST=0.0.0.0 serves other machines, and PORT is 8080 by default. HOSTS lists the names that people call it by, separated by commas, such as hikes.example.com. The server refuses any other, apart from an address or a local name such as localhost.
- STET_BEHIND_PROXY=https says that a proxy in front of it handles TLS. With no proxy, as on a local network, set it to `none`. Passwords and cookies then travel unencrypted.
- DATA is the folder that it saves in, which has to be on a disk that lasts. After the first start, set DATA_THERE=1, so that it won't start empty if that disk is missing.
- ADMIN_EMAIL and ADMIN_PASSWORD add an admin. Use an address that's yours, since its mail can reset the password. If no admin can sign in, a new address adds another.
- SMTP is the mail relay's HOST:PORT, and SMTP_LOGIN is user:password@HOST if it needs a login. MAIL_FROM is the sender's address, and SITE_URL is where a mail's links lead.

Back up the data with `out/backup --from FOLDER --to NEW_FOLDER`, and never with cp. Do that before you upgrade, since an earlier release refuses the data once a later one has saved something that's new to it.

News that people missed under a release that didn't keep it isn't sent. If the release didn't keep cars, each hike starts with the cars that it showed, with no line or email. If it had no holds either, the first start puts those who are already out on hold, and emails the people whom that moves.
