@import "stet/look";

/* Ink on paper. Color is kept for the two sides of the street, and for what needs attention. */
@palette { color: #1f5f8b; gray: warm; buttons: ink }

:root {
  --radius: 3px;
  --font-size: 15px;
  --font-heading: "Iowan Old Style", Charter, "Palatino Linotype", Georgia, "Liberation Serif", serif;
  --background: light-dark(#fbf9f4, #171513);
  --odd: light-dark(#1f5f8b, #7db8e0);
  --even: light-dark(#8f6200, #e3b552);
  --blocked: light-dark(#bd2418, #ff8a7d);
  --clear: light-dark(#22683c, #7fcf9a);
}

h1, h2, h3 { font-family: var(--font-heading); font-weight: 400; letter-spacing: -0.01em }
h1 { font-size: clamp(2rem, 6vw, 2.6rem); line-height: 1.1 }
h2 { font-size: 1.55rem; line-height: 1.2 }
h3 { font-size: 1.25rem }
.lead { font: 1.3rem/1.45 var(--font-heading) }

.eyebrow {
  font: 600 0.75rem/1.4 var(--font-sans);
  letter-spacing: 0.1em;
  text-transform: uppercase;
  color: var(--muted-foreground);
}

/* The frame is a column of text for a resident, and a wide sheet for the crew. */
.frame { max-width: 46rem; margin-inline: auto; padding-inline: clamp(1rem, 3vw, 2.5rem) }
.frame.for-crew { max-width: 88rem }
.frame > main { max-width: none; padding: 1.5rem 0 5rem }

.masthead {
  display: flex;
  flex-wrap: wrap;
  gap: 0.5rem 1.5rem;
  align-items: baseline;
  justify-content: space-between;
  padding-block: 1rem 0.7rem;
  border-bottom: 2px solid var(--foreground);
}

.wordmark { font: italic 1.25rem var(--font-heading); color: inherit; text-decoration: none }

:is(.masthead, .street-head) nav {
  display: flex;
  flex-wrap: wrap;
  gap: 0.25rem 1.25rem;
  align-items: baseline;
}

:is(.masthead, .street-head) nav > * {
  color: var(--muted-foreground);
  font-weight: 400;
  text-decoration: none;
}

:is(.masthead, .street-head) nav > :is(:hover, [aria-current]) {
  color: var(--foreground);
  text-decoration: underline 2px;
  text-underline-offset: 0.45em;
}

/* Lists and forms. */
:is(.closure, .verdict, .ruled, .letter, .request) p { margin-block: 0 }
.ruled { list-style: none; padding: 0 }

.ruled > li {
  margin: 0;
  padding-block: 1rem;
  border-top: 1px solid var(--border);
  overflow-wrap: anywhere;
}

.fields {
  display: grid;
  grid-template-columns: repeat(auto-fit, minmax(8rem, 1fr));
  gap: 1rem;
  align-items: start;
}

.repeat { grid-template-columns: 1fr 1fr; row-gap: 0.3rem }
.repeat > label { margin-top: 2.1rem }
.repeat > small { grid-column: 1 / -1 }
form.short { max-width: 26rem }
/* Streets, doors and letters. */
.street-head { align-items: baseline; justify-content: space-between }
.street-head .badge { margin-inline-start: 0.4rem }
.streets li { display: grid; gap: 0.3rem }
.streets .row { gap: 0.25rem 1.5rem }
.streets h2 a { color: inherit; text-decoration-color: var(--border) }
td.door { font: 1.2rem var(--font-heading) }
.code { font-family: ui-monospace, "Liberation Mono", monospace; letter-spacing: 0.06em }
.letters { display: grid; grid-template-columns: repeat(auto-fill, minmax(min(22rem, 100%), 1fr)) }

.letter {
  margin: 0 -1px -1px 0;
  padding: 1.75rem;
  border: 1px dashed var(--muted-foreground);
  break-inside: avoid;
}

.letter .code { font-size: 1.5rem }
/* Parts that several screens use. */
.odd { --side: var(--odd) }
.even { --side: var(--even) }

.swatch::before {
  content: "";
  display: inline-block;
  width: 0.7em;
  height: 0.8em;
  margin-inline: 0.15em 0.55em;
  background: var(--side);
  transform: skewX(-20deg);
}

.facts { display: grid; grid-template-columns: auto 1fr; gap: 0.4rem 1.25rem }
.facts > * { margin: 0; font-size: inherit }
.facts dt { color: var(--muted-foreground) }
blockquote { font: italic 1.1rem/1.4 var(--font-heading); color: inherit; overflow-wrap: anywhere }

/* A resident's own closure. */
.closure { display: grid; gap: 0.6rem }
.closure .stage { font: 1.15rem/1.4 var(--font-heading) }
.closure blockquote { margin: 0; padding: 0; border: 0 }
.street-note { margin-top: 0.6rem }
.street-note h2 { margin: 0 0 0.2rem }
.closure .day { font: clamp(1.6rem, 6vw, 2.4rem)/1.1 var(--font-heading) }
.closure .hours { font: clamp(3rem, 16vw, 6rem)/1 var(--font-heading); letter-spacing: -0.03em }

/* The planning screen. Its chart has a sheet of its own. */
.planner {
  display: grid;
  gap: 1.5rem 2.5rem;
  grid-template-columns: minmax(0, 1fr);
  align-items: start;
}

.planner figure { margin: 0 }
.controls { --gap: 0.8rem; gap: 0.8rem }
.tools { --gap: 0.4rem }
.verdict { min-height: 4.6rem }
.rest { margin: 0 0 0.7rem }
.pass { display: grid; gap: 0.7rem }
.slider { grid-template-columns: 1fr auto; gap: 0; align-items: baseline }

.slider input {
  grid-column: 1 / -1;
  width: 100%;
  accent-color: var(--side);
  --primary: var(--side);
}

.reading { font: 1.15rem var(--font-heading) }

@media (width >= 62rem) {
  .planner { grid-template-columns: minmax(0, 1fr) 19.5rem }
}
/* Requests and their answers. */
.request { display: grid; gap: 0.4rem }

.request > :is(header, footer) {
  display: flex;
  flex-wrap: wrap;
  gap: 0.3rem 0.6rem;
  align-items: baseline;
}

.request > header { justify-content: space-between }
.blocked, .broken, .is-withdrawn { color: var(--blocked) }
.broken { font-weight: 700 }
.clear, .is-promised { color: var(--clear) }
.is-parking { color: var(--odd) }
.reply { padding-inline-start: 0.9rem; border-inline-start: 2px solid }
.reply p { color: var(--foreground); margin: 0 }
.reply small { font: 0.8rem var(--font-sans); color: var(--muted-foreground) }

.reply button {
  display: flex;
  margin-top: 0.4rem;
  font-family: var(--font-sans);
  font-style: normal;
}

.reply.earlier, .reply.earlier p { color: var(--muted-foreground); border-color: var(--border) }
.reply.earlier.is-promised p { text-decoration: line-through }
.other-days { display: grid; gap: 0.4rem; overflow-wrap: anywhere }
.other-days :is(p, ul, li) { margin: 0 }
/* Changed times. */
.news { justify-content: space-between; padding: 0.75rem 1rem; border: 1px solid var(--blocked) }
.news strong { color: var(--blocked) }

/* The doors to knock on and the households to tell are both checklists. */
.checklist { max-width: 52rem }

.checklist > li {
  display: flex;
  flex-wrap: wrap;
  gap: 0.5rem 1rem;
  align-items: center;
  break-inside: avoid;
}

.checklist h3 { min-width: 3.5rem; font-size: 2rem }
.checklist h3 + div { flex: 1 1 13rem }
.checklist strong { font: 1.25rem var(--font-heading) }
.checklist .done, .checklist .done h3 { color: var(--muted-foreground) }
.knock h3 { color: var(--side) }
/* The foreman's sheet. */
.stops { --gap: 0.75rem 1.5rem; margin-bottom: 1.75rem }
.stops p { margin: 0 }
.run .badge { font-family: var(--font-sans); letter-spacing: 0; vertical-align: middle }
.run hgroup p { min-height: 2lh }

.runs {
  display: grid;
  grid-template-columns: repeat(auto-fit, minmax(min(28rem, 100%), 1fr));
  gap: 3rem;
  align-items: start;
}

td.closed { font: 1.2rem var(--font-heading) }
.visit { margin-block: 0.2rem; color: var(--muted-foreground) }
.visit span { display: inline-block }
.visit.is-promised { font-weight: 700; color: var(--clear) }

/* Signing in. */
.welcome {
  display: grid;
  grid-template-columns: repeat(auto-fit, minmax(min(20rem, 100%), 1fr));
  gap: 2rem 4rem;
  place-content: center;
  align-items: center;
  max-width: 64rem;
  min-height: 92dvh;
  margin-inline: auto;
  padding: 1.5rem;
}

.welcome h1 { font-size: clamp(2.4rem, 7vw, 4.2rem); line-height: 1 }
.sign-in { width: 100%; max-width: 24rem; margin-inline: auto }
.signed-out { visibility: hidden }
.sign-in-again { width: 26rem; border: 0; background: none; box-shadow: none }
.sign-in-again[open] { display: grid; gap: 1rem }
.sign-in-again > .row { order: -1 }
.sign-in-again::backdrop { background: var(--background) }
fieldset[name=code] { display: contents }

@media print {
  :root { --background: white }
  .masthead, .screen-only, main button { display: none }
}
