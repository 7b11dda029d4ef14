@import "stet/look";

@palette { color: #2f6b45; gray: warm }

:root { --radius: 10px; --font-size: 15px; --font-heading: Charter, "Bitstream Charter", Georgia, serif }

/* Names and notes are whatever people type, so a long word has to wrap. */
h1, h2, .facts, .who, p { overflow-wrap: anywhere }
h2 { font-family: var(--font-heading); font-size: 1.4rem }
main h2 { margin: 0 }
.shell nav .badge { background: var(--warning-soft); color: var(--warning) }
.alert { max-width: none }
.account-link { color: inherit; text-decoration: none }

/* The top of a screen */
.banner {
  display: grid;
  gap: .75rem;
  padding: clamp(1.25rem, 3vw, 2rem) clamp(1.25rem, 3vw, 2rem) 2.5rem;
  border-radius: 1rem;
  color: #f4f8f1;
  background: url(/hills.svg) bottom / 100% 9rem no-repeat, linear-gradient(115deg, #1c402e, #2f6b45);
}
.banner h1 { font-size: clamp(1.6rem, 4vw, 2.25rem); line-height: 1.15 }
.refusal h1 { max-width: 36rem }
.banner .facts { color: inherit; font-size: 1em }
.facts { display: flex; flex-wrap: wrap; gap: .3rem 1.1rem; color: var(--muted-foreground); font-size: .93em }
.facts li { display: flex; align-items: center; gap: .4em }
.facts, .hike-cards, .legend, .cars, .car ul, .waiting, .on-hold, .history { margin-block: 0; padding: 0; list-style: none }

/* Lists of hikes */
.hike-cards { display: grid; gap: .75rem }
.hike-card { position: relative; display: grid; grid-template-columns: auto 1fr 15rem; gap: .75rem 1.25rem; align-items: center }
.hike-card:hover { border-color: var(--ring) }
.hike-card h2 a { color: inherit; text-decoration: none }
.hike-card h2 a::after { content: ""; position: absolute; inset: 0 }
.hike-card.canceled h2 { color: var(--muted-foreground); text-decoration: line-through }
.hike-card.canceled .date-tile { background: var(--secondary); color: var(--muted-foreground) }
.summary, .fullness { display: grid; gap: .45rem; justify-items: start }
.standing, .asked { white-space: normal }
.tally { color: var(--muted-foreground); font-size: .93em }
.date-tile {
  display: grid;
  width: 4.75rem;
  padding: .55rem 0;
  border-radius: var(--radius);
  background: var(--selected);
  color: var(--primary-text);
  font-size: .8em;
  text-align: center;
}
.date-tile strong { font: 700 1.8rem/1.1 var(--font-heading) }

/* The places in a group */
.places { display: flex; flex-wrap: wrap; gap: 4px }
.place { flex: none; width: var(--place-size, .8rem); aspect-ratio: 1; border-radius: 50% }
.place-driver { border-radius: 25%; background: var(--warning-mark) }
.place-rider { background: var(--ring) }
.place-free { border: 2px solid var(--ring) }
.place-seatless { border: 1px dashed var(--input) }
.hike-main .places { --place-size: 1.4rem; gap: 6px }
.legend { display: flex; flex-wrap: wrap; gap: .25rem 1rem; color: var(--muted-foreground); font-size: .85em }
.legend li { display: flex; align-items: center; gap: .35rem }
.driver-wanted { display: flex; align-items: center; gap: 1rem; padding: .9rem 1.1rem; border-radius: var(--radius); background: var(--muted) }
.driver-wanted svg { flex: none; width: 1.75rem; height: 1.75rem; color: var(--muted-foreground) }
.driver-wanted.needed { background: var(--warning-soft) }
.driver-wanted.needed :is(svg, strong) { color: var(--warning) }

/* One hike */
.hike-layout { display: grid; grid-template: auto 1fr / minmax(0, 1fr) 22rem; column-gap: 2.5rem; align-items: start; padding-top: .75rem }
.hike-main, .hike-notes { display: grid; grid-template-columns: minmax(0, 1fr); gap: 1.75rem }
.hike-main { grid-area: 1 / 1 / 3; margin-bottom: 1.75rem }
.hike-main .stats { display: grid; grid-template-columns: repeat(4, auto) }
.hike-main .stats > div { padding-top: 0; border: 0 }
.own-place { margin-bottom: 1.75rem; outline: 0 }
.own-place.is-going { border-color: var(--success-mark); background: var(--success-soft) }
.own-place.is-waiting { border-color: var(--warning-mark); background: var(--warning-soft) }
.own-place button:not(.primary) { border: 1px solid var(--border); background: var(--card) }
.description { white-space: pre-line }
.how p { margin-top: .5rem; color: var(--muted-foreground) }

/* History */
.history li { position: relative; padding: 0 0 .8rem 1.25rem; font-size: .93em }
.history li::before { content: ""; position: absolute; top: .45em; left: 0; width: .55rem; height: .55rem; border-radius: 50%; background: var(--input) }
.history li:not(:last-child)::after { content: ""; position: absolute; inset: 1.3em auto 0 .25rem; border-left: 1px solid var(--border) }
.history p { margin: 0 }
.history time { color: var(--muted-foreground); font-size: .9em }

/* Cars and the waiting list */
.cars { display: grid; grid-template-columns: repeat(auto-fill, minmax(min(16rem, 100%), 1fr)); gap: 1rem }
.car { display: grid; grid-template-rows: auto 1fr auto; overflow: hidden; border: 1px solid var(--border); border-radius: var(--radius); background: var(--card); break-inside: avoid }
.car.own { border-color: var(--ring); box-shadow: 0 0 0 1px var(--ring) }
.car ul { padding-block: .3rem }
.walker { display: flex; align-items: center; gap: .7rem; padding: .4rem .9rem }
.at-the-wheel { padding-block: .7rem; background: var(--secondary) }
.at-the-wheel .name { font-weight: 600 }
.at-the-wheel > svg { flex: none; width: 1.35rem; height: 1.35rem; color: var(--warning) }
.who { flex: 1 }
.who small { display: block; color: var(--muted-foreground) }
.car footer { display: flex; align-items: center; justify-content: space-between; gap: .5rem; padding: .45rem .9rem; border-top: 1px dashed var(--border) }
.car button { flex: none }
.swap { display: flex; flex-wrap: wrap; align-items: center; justify-content: space-between; gap: .5rem; padding: .5rem .7rem; border: 1px solid var(--warning-mark); border-radius: var(--radius); background: var(--warning-soft) }
.swap > *, .car footer > *, .asked { margin: 0 }
.car .swap { margin: 0 .6rem .4rem; font-size: .93em }
.seats-taken { color: var(--muted-foreground); font-size: .85em }
.waiting, .on-hold { border: 1px solid var(--border); border-radius: var(--radius); background: var(--card) }
:is(.waiting, .on-hold) li { padding-block: .55rem }
:is(.waiting, .on-hold) li + li { border-top: 1px solid var(--border) }
.on-hold { border-style: dashed; background: none }
.position { min-width: 1.25rem; color: var(--muted-foreground); font-weight: 600; text-align: center }

/* People. An address is all that tells a friend from a stranger, so it's never cut short. */
.newcomer { flex-wrap: wrap }
.newcomer .who { flex: 1 1 10rem }
.newcomer .row { margin-inline-start: auto }
.newcomer small, td.wrapping { white-space: normal; overflow-wrap: anywhere }
td.wrapping { min-width: 9rem }
td .badge { margin-block: .125rem }

/* Forms */
form.card { align-content: start }
.hike-form { max-width: 48rem; --column-width: 11rem }
.travel { display: flex; flex-flow: row wrap; gap: .5rem }
.travel label {
  display: flex;
  flex: 1 0 auto;
  align-items: center;
  gap: .4rem;
  padding: .6rem;
  border: 1px solid var(--border);
  border-radius: var(--radius);
  background: var(--card);
  white-space: nowrap;
  cursor: pointer;
}
.travel label:has(:checked) { border-color: var(--ring); background: var(--selected) }
.forecast { font-weight: 500 }
/* An empty status stays in the page, so that a screen reader hears it fill. */
.forecast:empty { position: absolute }

/* Signing in */
.porch { min-height: 100dvh; background: url(/hills.svg) bottom / 100% 45vh no-repeat, linear-gradient(160deg, #1c402e, #2f6b45) }
.porch main { max-width: 28rem; padding-top: 10vh }
.porch main > :is(.brand, h1, p), .porch .brand svg { color: #f4f8f1 }
.porch .brand { display: flex; align-items: center; justify-content: center; gap: .6rem; font: 700 1.8rem var(--font-heading); text-decoration: none }
.tagline { text-align: center }
.sign-in { width: 100%; max-width: 24rem; margin-inline: auto }
.signed-out { visibility: hidden }
.sign-in-again { width: 26rem; border: 0; background: none; box-shadow: none }
.sign-in-again[open] { display: grid; gap: 1rem }
.sign-in-again > .row { order: -1 }
.sign-in-again::backdrop { background: var(--background) }
fieldset[name=code] { display: contents }

@media (max-width: 52rem) {
  .hike-layout { display: block }
  .hike-card { grid-template-columns: auto 1fr; align-items: start }
  .fullness { grid-column: 2 }
  .car button, .swap button, .leave-car button, .newcomer button { min-height: 44px }
}

@media print {
  .banner { padding: 0; background: none; color: inherit }
  .banner .button, .car button, .swap, .own-place, .driver-wanted, .places, .legend, .how { display: none }
}
