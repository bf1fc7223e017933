@import "stet/look";

@palette { color: #14614a }

:root {
  --radius: 10px;
  --font-size: 16px;
  --font-heading: "Iowan Old Style", Charter, Georgia, "Liberation Serif", serif;
  --font-printed: ui-monospace, "SF Mono", Menlo, Consolas, "Liberation Mono", monospace;
  --desk: light-dark(#f3eee2, #141a17);
  --paper: light-dark(#fffdf8, #1f2723);
  --rule: light-dark(#d6cdb9, #3d4842);
  --highlight: light-dark(#ffe173, #6b5710);
  --exact: light-dark(#14614a, #6fd3ae);
  --exact-wash: light-dark(#e2f2e9, #193a2e);
  --guess: light-dark(#8a5300, #f0bd63);
  --guess-wash: light-dark(#fdf0d2, #3b2f15);
  --alarm: light-dark(#b02a1c, #ff9688);
  --alarm-wash: light-dark(#fce9e4, #41211c);
}

body { background: var(--desk) }
h1, h2, p, ul, ol, dl, dd, figure { margin: 0 }
button:not(.plain, .link, .icon, .small, [role=tab], th *) {
  min-height: 2.75rem;
  padding-inline: 1.1rem;
  font-weight: 600;
}
h1, h2 { font-family: var(--font-heading); font-weight: 700; letter-spacing: -0.01em }
h1 { font-size: clamp(1.6rem, 4vw, 2.15rem); line-height: 1.15; overflow-wrap: anywhere }
h1 { scroll-margin-top: 100vh }
h1:focus, h1:focus-visible { outline: none; box-shadow: none }
button:not([class]):not([role=tab], th *) {
  background: var(--paper);
  box-shadow: inset 0 0 0 1px var(--input);
}
button:not([class]):not([role=tab], th *):hover { background: var(--desk) }
mark {
  color: inherit;
  background: linear-gradient(transparent 55%, var(--highlight) 55% 92%, transparent 92%);
}
.lede { font-size: 1.1rem; color: var(--muted-foreground); max-width: 38rem }

/* The frame */

.page {
  display: flex;
  flex-direction: column;
  min-height: 100dvh;
  max-width: 70rem;
  margin: 0 auto;
  padding: 0 clamp(1rem, 4vw, 2.5rem);
}
.page > main { flex: 1; padding: clamp(0.25rem, 2vw, 1rem) 0 3rem }
.masthead {
  display: flex;
  align-items: center;
  justify-content: space-between;
  gap: 0.75rem;
  padding: 1rem 0;
}
.wordmark {
  display: flex;
  align-items: center;
  gap: 0.5rem;
  font: 700 clamp(1rem, 4vw, 1.3rem) / 1.1 var(--font-heading);
  color: var(--exact);
}
.colophon {
  display: flex;
  flex-wrap: wrap;
  align-items: center;
  justify-content: space-between;
  gap: 0.5rem 1rem;
  padding: 1rem 0 1.5rem;
  border-top: 1px solid var(--rule);
  font-size: 0.875rem;
  color: var(--muted-foreground);
}
.colophon button { font-size: inherit }

/* A slip of till paper, torn along its foot. */

.receipt {
  padding: 1.5rem 1.5rem 2.25rem;
  background: var(--paper);
  border-top: 5px solid var(--exact);
  mask: conic-gradient(from -45deg at bottom, #0000, #000 1deg 89deg, #0000 90deg) 50% / 16px 100%;
}
.receipt h2 {
  font: 400 0.75rem var(--font-printed);
  letter-spacing: 0.14em;
  text-transform: uppercase;
  color: var(--muted-foreground);
}

/* The first screen */

.start {
  padding-top: 0.75rem;
  display: grid;
  grid-template-columns: minmax(0, 1.4fr) minmax(0, 1fr);
  gap: 2.5rem 4rem;
  align-items: start;
}
.pitch { display: grid; gap: 1.25rem }
.pitch h1 { font-size: clamp(2.1rem, 5.5vw, 3.4rem); line-height: 1.05 }
.paste { display: grid; gap: 0.75rem; max-width: none }
dialog .paste { width: min(36rem, 100%) }
.paste textarea {
  min-height: 8rem;
  max-height: 18rem;
  font: 0.95rem / 1.6 var(--font-printed);
  background: var(--paper);
}
.reading { font-size: 0.9rem }
.doubted, .skipped {
  max-height: 9rem;
  overflow: auto;
  margin: 0;
  padding: 0;
  list-style: none;
  color: var(--guess);
  overflow-wrap: anywhere;
}
.doubted li, .skipped li { margin-top: 0.35rem }
.disguises { rotate: 1.5deg; margin-top: 0.5rem }
.disguise { margin-top: 1rem; padding-top: 1rem; border-top: 1px dashed var(--rule) }
.printed {
  display: flex;
  justify-content: space-between;
  gap: 1rem;
  font-family: var(--font-printed);
  font-size: 0.95rem;
}
.printed span:last-child { padding: 0 0.3em; background: var(--highlight) }
.margin-note {
  margin: 0.4rem 0 0 0.25rem;
  padding-left: 0.75rem;
  border-left: 2px solid var(--exact);
  font-size: 0.9rem;
  color: var(--muted-foreground);
}
.margin-note strong {
  display: block;
  font: italic 700 1.1rem var(--font-heading);
  color: var(--exact);
}

/* The statement */

.statement { display: grid; grid-template-columns: minmax(0, 1fr); gap: 1.5rem }
.statement > header {
  display: flex;
  flex-wrap: wrap;
  align-items: center;
  justify-content: space-between;
  gap: 1rem;
}
.statement .receipt {
  padding-top: 0.75rem;
  --row-background: var(--paper);
  --background: var(--paper);
}
/* A total that's too wide for its column takes a row, and never breaks. */
.totals { display: flex; flex-wrap: wrap }
.totals > div { flex: 1 1 8rem; min-width: max-content; border-color: var(--rule) }
.totals dd { white-space: nowrap }
@media (min-width: 52rem) { .statement td { padding-block: 0.8rem } }
.charge-story {
  display: block;
  font-weight: 400;
  color: var(--muted-foreground);
  overflow-wrap: anywhere;
}
.status-cell {
  display: flex;
  align-items: center;
  justify-content: space-between;
  gap: 0.5rem;
  color: var(--exact);
}
.charge-name {
  font-family: var(--font-printed);
  font-weight: 700;
  color: var(--exact);
  text-align: start;
  overflow-wrap: anywhere;
}

/* A sheet holds one question, or one answer. */

.sheet {
  display: grid;
  grid-template-columns: minmax(0, 1fr);
  gap: 1.25rem;
  padding: clamp(1.1rem, 4vw, 2.25rem);
  background: var(--paper);
  border: 1px solid var(--rule);
  border-radius: 16px;
}
.eyebrow {
  display: flex;
  align-items: center;
  gap: 0.5rem;
  margin-bottom: -0.6rem;
  font-size: 0.8rem;
  font-weight: 700;
  letter-spacing: 0.08em;
  text-transform: uppercase;
  color: var(--muted-foreground);
}
.notice {
  display: flex;
  flex-wrap: wrap;
  align-items: center;
  justify-content: space-between;
  gap: 0.25rem 1rem;
  margin-bottom: 1.5rem;
  padding: 0.7rem 1rem;
  border-radius: var(--radius);
  background: var(--exact-wash);
}
.notice.example { padding-block: 0.3rem; margin-bottom: 1rem; font-size: 0.9rem }
.notice.urgent { background: var(--alarm-wash); border: 1px solid var(--alarm) }
.advice {
  display: grid;
  gap: 1rem;
  padding: 0;
  list-style: none;
  counter-reset: advice;
  color: var(--muted-foreground);
}
.advice li { position: relative; margin: 0; padding-left: 2.75rem; counter-increment: advice }
.advice li::before {
  content: counter(advice);
  position: absolute;
  left: 0;
  display: grid;
  place-content: center;
  width: 1.9rem;
  height: 1.9rem;
  border-radius: 50%;
  background: var(--alarm-wash);
  color: var(--alarm);
  font-weight: 700;
}
.advice strong { display: block; color: var(--foreground) }

/* A missing card */

button.missing {
  flex: none;
  color: var(--alarm);
  background: var(--paper);
  box-shadow: inset 0 0 0 1px currentColor;
}
button.missing:hover { background: var(--alarm-wash) }
.block-card { max-width: 46rem; margin: 0 auto; border-top: 6px solid var(--alarm) }
.block-card h1 { font-size: clamp(2rem, 6vw, 3rem); color: var(--alarm) }

.last-had { display: flex; flex-wrap: wrap; align-items: end; gap: 0.5rem 0.75rem; max-width: none }
.last-had input { width: 100%; min-height: 2.75rem; background-color: var(--paper) }
.last-had > button { align-self: end }
.last-had p { flex-basis: 100% }

/* The interview */

.inquiry {
  display: grid;
  grid-template: "trail trail" auto "question slip" auto "question checks" 1fr / minmax(0, 1fr) 19rem;
  gap: 1.25rem 2rem;
  align-items: start;
}
.question { grid-area: question }
.trail {
  grid-area: trail;
  display: flex;
  flex-wrap: wrap;
  align-items: center;
  gap: 0.5rem 2rem;
  min-height: 2.25rem;
}
.trail > button { display: inline-flex; align-items: center; gap: 0.35rem }
.topics {
  display: flex;
  flex-wrap: wrap;
  gap: 0.25rem clamp(0.6rem, 3vw, 1.25rem);
  padding: 0;
  list-style: none;
  font-size: clamp(0.8rem, 3.3vw, 0.9rem);
  color: var(--muted-foreground);
}
.topics li::before { content: none }
.topics li { margin: 0; padding: 0.3rem 0; border-bottom: 3px solid var(--rule) }
.topics li[aria-current=step] {
  border-color: var(--foreground);
  color: var(--foreground);
  font-weight: 700;
}
.topics li:has(button) { border-color: var(--exact) }
.topics button {
  display: flex;
  align-items: center;
  gap: 0.2rem;
  font: inherit;
  color: var(--exact);
}
.slip {
  grid-area: slip;
  display: grid;
  grid-template-columns: minmax(0, 1fr) auto auto;
  align-items: center;
  gap: 0.25rem;
  padding-top: 1rem;
}
.slip p {
  grid-column: 1 / -1;
  font-family: var(--font-printed);
  font-weight: 700;
  overflow-wrap: anywhere;
}
.slip-amount { font-size: 1.9rem; letter-spacing: -0.03em }
.clues { display: grid; gap: 0.6rem; padding: 0; list-style: none }
.clues li {
  display: flex;
  gap: 0.7rem;
  margin: 0;
  padding: 0.8rem 1rem;
  border-radius: var(--radius);
  background: var(--desk);
  overflow-wrap: anywhere;
}
.clues svg { flex: none; margin-top: 0.2rem; color: var(--guess) }
.eyebrow.success { color: var(--exact) }
.answers { padding-top: 1.25rem; border-top: 1px solid var(--rule) }

/* Remembered payments */

.unbroken { white-space: nowrap }
.figure { font-family: var(--font-printed); white-space: nowrap }
.payments { padding: 0; list-style: none; outline: none }
.payments li {
  display: flex;
  align-items: center;
  gap: 0.5rem;
  margin: 0;
  padding: 0.55rem 0;
  border-top: 1px dashed var(--rule);
}
.payments li.spent { color: var(--muted-foreground) }
.payment-name { flex: 1; min-width: 0; overflow-wrap: anywhere }
.payment-name small { display: block; color: var(--muted-foreground) }
.payment-name .used-by { color: var(--exact) }
.payment-tools { display: flex; flex: none; justify-content: center; min-width: 4rem }
button.add-payment {
  padding-block: 0.85rem;
  height: auto;
  border: 2px dashed var(--exact);
  background: none;
  color: var(--exact);
}
button.add-payment:hover { background: var(--exact-wash) }
.payment-dialog { width: min(36rem, 100% - 1.5rem); max-width: none }
.payment-form {
  display: grid;
  grid-template-columns: repeat(2, minmax(0, 1fr));
  gap: 1rem;
  align-items: end;
  max-width: none;
}
.payment-form h2, .payment-form .whole { grid-column: 1 / -1 }
.payment-form :is(select, input:not([type=checkbox])) {
  width: 100%;
  min-width: 0;
  min-height: 2.6rem;
}

/* A lead. What's exact is solid and green, and what's estimated is dashed and amber. */

.exact { --tone: var(--exact); --wash: var(--exact-wash) }
.estimate { --tone: var(--guess); --wash: var(--guess-wash) }
.sheet-top {
  display: flex;
  align-items: center;
  justify-content: space-between;
  gap: 1rem;
  margin-bottom: -0.75rem;
}
.sheet-top .eyebrow { margin: 0 }
.sheet h2 { font-size: 1.25rem; overflow-wrap: anywhere }
.stamp {
  display: flex;
  flex: none;
  align-items: center;
  gap: 0.35rem;
  padding: 0.3rem 0.7rem;
  border: 2px solid;
  border-radius: 6px;
  color: var(--tone);
  background: var(--wash);
  font: 700 0.85rem var(--font-printed);
  letter-spacing: 0.06em;
  text-transform: uppercase;
  rotate: -3deg;
}
.stamp.estimate { border-style: dashed }
.explained { border-top: 6px solid var(--exact) }
.explained h1 + h2 { margin-top: -0.75rem; font-weight: 400 }
.sum { display: block }
.sum > div { display: flex; justify-content: space-between; gap: 1rem; padding: 0.22rem 0.75rem }
.sum dt { min-width: 0; color: inherit; font: inherit; overflow-wrap: anywhere }
.sum dt small { margin-left: 0.25rem; color: var(--muted-foreground); white-space: nowrap }
.sum dd { font-family: var(--font-printed); white-space: nowrap }
.sum .total { margin-top: 0.3rem; padding-top: 0.5rem; border-top: 2px solid; font-weight: 700 }
.sum .difference {
  margin-top: 0.3rem;
  padding-block: 0.45rem;
  border-radius: 6px;
  color: var(--tone);
  background: var(--wash);
  font-weight: 700;
}
.notes { padding-left: 1.2rem; font-size: 0.9rem; color: var(--muted-foreground) }
.notes li { margin: 0.15rem 0 }
.next-up { padding: 0.8rem 1rem; border-radius: var(--radius); background: var(--desk) }
.plan ol { display: flex; flex-wrap: wrap; gap: 0.25rem; padding: 0; list-style: none }
.plan li {
  display: grid;
  margin: 0;
  padding: 0.35rem 0.45rem;
  border-radius: 6px;
  background: var(--desk);
  font: 0.75rem / 1.4 var(--font-printed);
  text-align: center;
}
.plan b { font-size: 1rem }
.plan .this { background: var(--highlight); box-shadow: inset 0 0 0 2px var(--foreground) }
.plan figcaption {
  margin-top: 0.5rem;
  font: 0.85rem var(--font-printed);
  color: var(--muted-foreground);
}
.bars {
  display: grid;
  grid-template-columns: auto minmax(0, 1fr);
  align-items: center;
  gap: 0.35rem 0.75rem;
  font-size: 0.8rem;
  color: var(--muted-foreground);
}
.bar { display: flex; height: 1.5rem }
.bar i { box-shadow: inset -2px 0 var(--paper); border-radius: 4px; background: var(--exact) }
.bar .guess {
  background: repeating-linear-gradient(135deg, var(--guess) 0 2px, var(--guess-wash) 2px 7px);
}
.bar .charged { background: var(--highlight) }

@media (prefers-reduced-motion: no-preference) {
  .stamp { animation: stamp 280ms ease-in }
}

@keyframes stamp { from { scale: 1.7; opacity: 0 } }

/* The dispute */

.disputed { border-top: 6px solid var(--alarm) }
.disputed .eyebrow { color: var(--alarm) }
.clues:not(:has(li)) { display: none }
.loose-ends li, .near-misses li { background: var(--guess-wash) }
.loose-ends button { display: inline; font: inherit; font-weight: 700 }
.signer { display: grid; grid-template-columns: repeat(auto-fit, minmax(10rem, 1fr)); gap: 0.75rem }
.signer input, .boletim input { width: 100%; min-width: 0; min-height: 2.6rem }
.letter { display: grid; grid-template-columns: minmax(0, 1fr); gap: 0.75rem }
.letter [role=tabpanel] { margin: 0; padding: 0 }
.letter pre {
  margin: 0;
  padding: clamp(1rem, 3vw, 1.75rem);
  border: 1px solid var(--rule);
  border-radius: 4px;
  background: light-dark(#fff, #161c19);
  box-shadow: 0 2px 10px #0000000f;
  font: 1.05rem / 1.5 var(--font-heading);
  white-space: pre-wrap;
  overflow-wrap: anywhere;
}

/* Several lines at once */

.offer {
  display: flex;
  flex-wrap: wrap;
  align-items: center;
  justify-content: space-between;
  gap: 0.5rem 1rem;
  padding: 0.7rem 1rem;
  border-radius: var(--radius);
  background: var(--alarm-wash);
}
.offer.ticked {
  position: sticky;
  bottom: 0.5rem;
  z-index: 3;
  flex-wrap: nowrap;
  padding: 0.5rem 0.5rem 0.5rem 1rem;
  background: var(--exact-wash);
  box-shadow: 0 0 0 1px var(--exact);
}
.name-cell { padding-left: 2.25rem }
/* The name's link covers its whole row, so the tick has to lie above it. */
.tick {
  position: relative;
  z-index: 2;
  float: left;
  display: flex;
  align-items: center;
  width: 2.25rem;
  height: 2.75rem;
  margin: -0.625rem 0 -0.625rem -2.25rem;
  cursor: pointer;
}
.tick input { width: 1.25rem; height: 1.25rem; margin: 0 0 0 0.25rem }
.slips { grid-area: slip; padding-top: 1rem }
.slips .lines { margin-top: 0.5rem }
.slips .lines > li { padding-block: 0.4rem }
.lines > li > button { justify-self: start }
.joint { max-width: 49rem; margin: 0 auto }
.lines { padding: 0; list-style: none }
.lines > li {
  display: grid;
  grid-template-columns: minmax(0, 1fr);
  gap: 0.6rem;
  margin: 0;
  padding: 0.7rem 0;
  border-top: 1px dashed var(--rule);
}
.line-top { display: flex; align-items: center; gap: 0.9rem }
.line-top > b { font-family: var(--font-heading); font-size: 1.25rem; color: var(--alarm) }
.printed-line {
  flex: 1;
  display: grid;
  grid-template-columns: minmax(0, 1fr) auto;
  align-items: baseline;
  column-gap: 0.75rem;
}
.printed-line strong { grid-column: 1 / -1; font-family: var(--font-printed); overflow-wrap: anywhere }
.printed-line small { color: var(--muted-foreground) }

/* The search at work */

.checks { grid-area: checks; padding: 0 0.5rem }
.checks h2 { margin-bottom: 0.5rem; font-size: 1.1rem }
.checks dl { display: block }
.checks dl > div {
  display: flex;
  align-items: center;
  justify-content: space-between;
  gap: 0.5rem;
  min-height: 2.5rem;
  border-top: 1px solid var(--rule);
}
.checks dt { color: inherit }
.checks dd { font: 0.85rem var(--font-printed); color: var(--muted-foreground) }
.checks :is(.exact, .estimate) dd {
  padding: 0.15rem 0.5rem;
  border: 1.5px solid;
  border-radius: 5px;
  color: var(--tone);
  background: var(--wash);
  font-weight: 700;
}
.checks .estimate dd { border-style: dashed }
.leads-found {
  display: flex;
  align-items: center;
  justify-content: space-between;
  gap: 1rem;
  padding: 0.6rem 0.6rem 0.6rem 1rem;
  border-radius: var(--radius);
  background: var(--highlight);
}
.leads-found strong { display: flex; align-items: center; gap: 0.5rem }
.leads-found:not(:has(button)) { position: absolute; padding: 0 }

@media (max-width: 52rem) {
  .start { grid-template-columns: minmax(0, 1fr) }
  .disguises { rotate: none }
  .paste textarea { font-size: 1rem; letter-spacing: -0.04em }
  .statement .receipt { padding-inline: 1rem }
  .status-cell svg { display: none }
  .sheet .row > button { flex: 1 1 auto }
  .sheet .lede { font-size: 1rem }
  .inquiry { grid-template: "trail" "slip" "question" "checks" / minmax(0, 1fr); gap: 1rem }
  .slip { padding: 0.5rem 1.1rem 1.4rem; gap: 0 }
  .slip-amount { font-size: 1.4rem }
  .slips { padding: 0.7rem 1.1rem 1.2rem; font-size: 0.875rem }
  /* A long list mustn't push the question out of sight. */
  .slips ~ .question h1 { scroll-margin-top: 75vh }
}
