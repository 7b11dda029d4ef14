# Reviews

## 2027-01-08, of commit 4766ebe

I found two small bugs, and none in who's going, the cars or leaving a car at home.

### What I tried
- **The built server, against a model of my own:** about 6,000 random calls on 78 hikes, checking the lists, the cars, the mail and the numbers after each that was accepted. Also 234 bursts of 20 calls at once, 15 kills and restarts, a stranger, and a call sent twice.
- **Mail:** a relay that's down, or that defers or refuses one reader. Titles and names with emoji, line breaks and control characters.
- **Leaving a car, on the page:** with the Change form open, offline, with a late request or a lost reply, with a rider joining meanwhile, and on a phone with very long names.
- **Times:** a hike that sets off while its page is open, a hike in the hour that the clocks repeat, and 45 past hikes at the same time.
- **Size:** 60 hikes of 121 sign-ups, with a limit of 60. The list of hikes took 21 ms.

### Bugs
**1. Two short phone numbers become one link, which dials neither.**
- Input: Lee leads a hike, and saves his phone as `2012 3456 / 3312 3456`. Fay, who's going, opens the hike.
- Right answer: plain text, as `07700 900123 / 900456` gets. NOTES.md says that a number is a link "unless it looks like two numbers".
- What it did: it linked to `tel:2012345633123456`. Likewise `555-1234/555-9876` and `555-1234 555-9876` gave `tel:55512345559876`, and `900123 / 07700 900456` gave `tel:90012307700900456`.

**2. A member can take another's Turkish name by changing its capitals.**
- Input: Ann's name is `Işık`. Bo changes his to `IŞIK`, which is that name in capitals. Or hers is `İpek`, and he chooses `ipek`.
- Right answer: a refusal. Rule 17 ignores capitals, and README.md doesn't give this among that check's limits.
- What it did: it saved both. `Strauß` against `STRAUSS`, and `Νίκος` against `ΝΊΚΟΣ`, were rightly refused.

### For the owner to decide
I saw each of these. They may be deliberate, but could hurt someone.
- **A driver who moved ahead can't leave their car at home,** though the ticket makes no exception. The limit is 6, with Lee (1 seat), Ann, Bo, Cy, Dee, Eve (1 seat) and Fay (4 seats). Bo moves to Fay's car. Eve's is then empty, but she's refused because Dee waits. This is the open question in NOTES.md.
- **A full mailbox loses a mail for good.** When the relay answered 552 (mailbox full), "You have a place" was given up after one try, and only the log said so. A mail that was deferred with 450 came five minutes later.
- **Someone who's on hold when a hike is canceled is never told.** Lee disables Ann, cancels the hike, and enables her again. She gets no mail, though she was going when she last looked.
- **A demoted leader's number is still shown to everyone who's going** on the hikes that they posted and are signed up for, though they no longer manage those.
- **A member's name is free to take while they're a newcomer again.** Bo took `cy` then, and once Cy was let back in, the club had two.
- **The People screen can't make someone a newcomer again.** NOTES.md speaks of an admin doing that, and the server accepts it, but a member's menu has only "Make leader", "Make admin" and "Disable".

## 2027-01-08, a second review, of commit 5856d86

The code is the same as above, so those two bugs still stand. I looked at accounts, forms, upgrades and saved data, and found three more small bugs. None loses data, or affects who's going or the cars.

### What I tried
- **Accounts:** inviting someone twice or over an account, joining while invited, an expired invitation, odd addresses, lost replies, a new ADMIN_EMAIL, and two admins demoting each other at once, 40 times.
- **Open screens, in Chromium:** eight left open through about 300 random changes, and compared 90 times with ones that had just been loaded. None differed.
- **Forms:** two people editing one hike, one member in two tabs, signing up or canceling as the meeting place changes, a reload while typing, a shared device, the hour that the clocks skip, and years past 9999.
- **Upgrades:** 25 hikes saved by the release before holds, and 25 by the one before cars were kept. Closed hikes kept their lists and cars, and everyone whom a hold moved was emailed.
- **Saved data:** the server refused a journal that was cut short or had a changed bit, and read one through a link. I didn't try backups.
- **Size:** listing 2,304 accounts took 11 ms. Disabling a driver on 100 hikes took 17 ms, and all 800 mails came.

### Bugs
**1. On a phone, a leader can't read the address of the newcomer whom they're letting in.**
- Input: `sarah.jones@example.com` and `sarah.jones@stranger.example` each create an account as Sarah Jones. Lee opens People on a screen that's 390 pixels wide.
- Right answer: each whole address. The screen says "only let in people that you know", and a newcomer may choose any name, so the address is all that he can go by.
- What it did: both rows read "Sarah Jones, sarah.jones…", and looked the same. At 360 pixels, `nia@example.com` was cut to "nia@exa…". The search doesn't find newcomers, and "Let in" acts at once, so one press made the stranger a member. At 768 pixels the addresses were whole.

**2. A call link keeps the 0 of a bracketed area code after a country code.**
- Input: Lee saves his phone as `+44 (020) 7946 0000`. Ann, who's in his car, opens the hike.
- Right answer: `tel:+442079460000`, or else plain text. NOTES.md says that a number is a link to call it. That 0 isn't dialed after +44, and it's rightly dropped from `+44 (0)7700 900123`.
- What it did: it linked to `tel:+4402079460000`, which has a digit too many. Likewise `+49 (0211) 123456` gave `tel:+490211123456`, and `+61 (02) 9876 5432` gave `tel:+610298765432`. I only read the links, and some phones may correct them.

**3. On a phone, a badge covers the end of a person's role.**
- Input: disable the member Cy, invite Pat as a leader, and open People at 360 or 390 pixels.
- Right answer: "member" and "leader", each with its badge beside it.
- What it did: "disabled" and "invited" were drawn over the last letter, leaving "membe" and "leade".

### For the owner to decide
I saw each of these too. I've left out what earlier tickets settled, such as names that only look alike.
- **Someone who comes back from a hold isn't told what they missed.** Ann was going. While she was disabled, Lee brought the hike forward two days and changed the meeting place. Her only mail was "You have a place", which gives neither. When he lowered the limit instead, she came back to the waiting list with no mail at all.
- **A hike can become a different walk with nobody told.** Lee changed a moderate "Ridge Walk" to a strenuous 30 km "Summit scramble", with "Bring crampons". There was no mail, and no line of history.
- **A leader who has withdrawn isn't told when an admin cancels their hike,** though they still manage it.
- **"Disable" doesn't ask first, or say whom it would move.** One press in a menu changed who was going, and sent the mails. Enabling the member again then took the new place back, with more mails.
- **A late "Turn away" disables someone who has since been let in.** Lee's press took 20 seconds to arrive, and an admin let Nia in meanwhile. She ended as a disabled member.
- **Sending an invitation again can lower its role.** Pat was invited as a leader. The only way to send a new link is to fill in the form again, where the role starts as "member", and she became one with no warning.
- **Searching People for "disabled" or "invited" finds nobody,** though those words are in the table.
