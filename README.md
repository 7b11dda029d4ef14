# Seats for the Club Hike

A hiking club's trip list, in which the places come from members' cars. A leader posts a hike with a limit, and members sign up as riders or as drivers with spare seats. Everyone sees the cars, the waiting list, and who one more driver would bring along.

Each place goes to the first person in line who can get there. A rider needs a free seat, so when the cars are full, the first waiting driver moves ahead. The app says who a change would move before you make it, emails those people, and keeps a history. People who share a car see each other's phone numbers. NOTES.md has all the rules, and the open questions.

## Starting it

    ADMIN_EMAIL=you@example.com ADMIN_PASSWORD=a-long-password stet run --watch

Open http://127.0.0.1:8081, sign in as that admin, and post a hike. Under People, invite members and leaders, or let in those who have made their own accounts. `stet run` prints the mail that it would send. The server starts with no settings too, but then nobody can let anyone in. Any admin can demote or disable another.

`stet prove --thorough` and `stet test --thorough --scripts` check it. The tests and `stet run --watch` need Node 22.15 or later, and a few tests need Chromium. Run `stet accept` after changing a saved type.

## What's proved, and what's only tested

Proved of the code that works out who's going, for every queue and limit (share/seating.stet and share/promises.stet):
- Every rider who's going is in a car, no car has more riders than seats, and the group with its drivers is within the limit.
- Nobody is lost or listed twice, no rider passes anyone who signed up earlier, and the waiting list is in order.
- A driver goes just when the people ahead couldn't fill the group, and no place stays empty that someone waiting could get to.
- A new sign-up costs nobody their place.
- When a driver withdraws, any riders who lose their seats are the latest, and head the waiting list in order.
- One more driver brings exactly the riders who were forecast.

Proved for every mutation, and checked again on each save (src/state.stet). These proofs trust Stet's store:
- Nobody makes, changes or withdraws another member's sign-up or seat offer, or changes their phone number.
- A new sign-up takes a new turn, and changing one keeps its turn.
- Only a leader posts a hike, and only that leader or an admin changes it.
- A hike that has set off or been canceled doesn't change, and nor do its sign-ups. No line of a history is edited or removed.

Only tested:
- Reading a hike's sign-ups into its queue, and everything that the page shows.
- That a rider's withdrawal costs nobody their place, and that a driver's costs no other driver theirs.
- Who sees what: newcomers, email addresses and phone numbers. The compiler checks that only two functions can read a saved number.
- The emails, and what a history says.
- Old screens, people acting at once, lost replies, crashes and restarts.

## The code
Start with share/seating.stet, which both the server and the page use. In src/, state.stet has the data and its rules, access.stet says who may see and do what, and the other files export what the screens in site/src/ call.

The page uses Stet's look, data_table, tabs, menus, dialog, toasts, relative_time, avatar and icons. The waiting list is a plain numbered list and not a data_table, since its order is the point and mustn't be sorted away.

## Putting it online
Stet's pages are experimental.

For a hosting service, run `stet release --verify --target x86_64-linux-gnu` and then `stet deploy docker`, which adds a Dockerfile and out/backup. Ship everything in out/, and give it these settings. `stet doc DEPLOY BACKUPS` has the rest.
- HOST=0.0.0.0 serves other machines, and PORT is 8080 by default. HOSTS lists the names that people call it by, separated by commas, such as notes.example.com or a router's nas.lan or nas.fritz.box. The server refuses any other, apart from an address or a local name such as localhost.
- STET_BEHIND_PROXY=https says that a proxy in front of it handles TLS. With no proxy, as on a local network, set it to `none`. Passwords and cookies then travel unencrypted.
- DATA is the folder that it saves in, which has to be on a disk that lasts. After the first start, set DATA_THERE=1, so that it won't start empty if that disk is missing. Back it up with `out/backup --from FOLDER --to NEW_FOLDER`, and never with cp.
- ADMIN_EMAIL and ADMIN_PASSWORD add an admin. Use an address that's yours, since its mail can reset the password. If no admin can sign in, a new address adds another.
- SMTP is the mail relay's HOST:PORT, and SMTP_LOGIN is user:password@HOST if it needs a login. MAIL_FROM is the sender's address, and SITE_URL is where a mail's links lead.
