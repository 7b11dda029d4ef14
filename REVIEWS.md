# Reviews

## 2027-01-08, of commit 4766ebe

I found two small bugs, and none in who's going, the cars or leaving a car at home.

### What I tried
- **The built server, against a model of my own:** about 6,000 random calls on 78 hikes, checking the lists, the cars, the mail and the numbers after each that was accepted. Also 234 bursts of 20 calls at once, 15 kills and restarts, a stranger, and a call sent twice.
- **Mail:** a relay that's down, or that defers or refuses one reader. Titles and names with emoji, line breaks and control characters.
- **Leaving a car, on the page:** with the Change form open, offline, with a late request or a lost reply, with a rider joining meanwhile, and on a phone with very long names.
- **Times:** a hike that sets off while its page is open, a hike in the hour that the clocks repeat, and 45 past hikes at the same time.
- **Size:** 60 hikes of 121 sign-ups, with a limit of 60. The list of hikes took 21 ms.

### Bugs
**1. Two short phone numbers become one link, which dials neither.**
- Input: Lee leads a hike, and saves his phone as `2012 3456 / 3312 3456`. Fay, who's going, opens the hike.
- Right answer: plain text, as `07700 900123 / 900456` gets. NOTES.md says that a number is a link "unless it looks like two numbers".
- What it did: it linked to `tel:2012345633123456`. Likewise `555-1234/555-9876` and `555-1234 555-9876` gave `tel:55512345559876`, and `900123 / 07700 900456` gave `tel:90012307700900456`.

**2. A member can take another's Turkish name by changing its capitals.**
- Input: Ann's name is `Işık`. Bo changes his to `IŞIK`, which is that name in capitals. Or hers is `İpek`, and he chooses `ipek`.
- Right answer: a refusal. Rule 17 ignores capitals, and README.md doesn't give this among that check's limits.
- What it did: it saved both. `Strauß` against `STRAUSS`, and `Νίκος` against `ΝΊΚΟΣ`, were rightly refused.

### For the owner to decide
I saw each of these. They may be deliberate, but could hurt someone.
- **A driver who moved ahead can't leave their car at home,** though the ticket makes no exception. The limit is 6, with Lee (1 seat), Ann, Bo, Cy, Dee, Eve (1 seat) and Fay (4 seats). Bo moves to Fay's car. Eve's is then empty, but she's refused because Dee waits. This is the open question in NOTES.md.
- **A full mailbox loses a mail for good.** When the relay answered 552 (mailbox full), "You have a place" was given up after one try, and only the log said so. A mail that was deferred with 450 came five minutes later.
- **Someone who's on hold when a hike is canceled is never told.** Lee disables Ann, cancels the hike, and enables her again. She gets no mail, though she was going when she last looked.
- **A demoted leader's number is still shown to everyone who's going** on the hikes that they posted and are signed up for, though they no longer manage those.
- **A member's name is free to take while they're a newcomer again.** Bo took `cy` then, and once Cy was let back in, the club had two.
- **The People screen can't make someone a newcomer again.** NOTES.md speaks of an admin doing that, and the server accepts it, but a member's menu has only "Make leader", "Make admin" and "Disable".
