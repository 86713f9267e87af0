@import "stet/look";

@palette { color: #4b3fc4 }

:root {
  --radius: 8px;
  --gutter: clamp(0.75rem, 2vw, 1.5rem);
  --font-heading: "Iowan Old Style", Charter, Georgia, serif;
  --paper: light-dark(#f7f4ee, #161519);
  --sheet: light-dark(#fff, #32313a);
  --night: #201b4a;
  --lantern: #ffcf6b;
  --bad: light-dark(#b3261e, #ff9d94);
  --good: light-dark(#17703f, #6fd39b);
  --caution: light-dark(#8f5400, #f0b95a);
}

/* Each stage has one color wherever it appears. */
[data-stage="untranslated"] { --tone: light-dark(#66625c, #a9a5a0); --fill: light-dark(#d9d4ca, #45434b) }
[data-stage="drafted"] { --tone: var(--caution); --fill: #eeb044 }
[data-stage="reviewed"] { --tone: light-dark(#2559b8, #8fb6ff); --fill: #5b8fe8 }
[data-stage="seen"] { --tone: var(--good); --fill: #3aa76d }

html, body { background: var(--paper) }
p { margin-block: 0 }
.app > main { display: grid; grid-template-columns: minmax(0, 1fr); gap: 1rem; padding: 0.75rem var(--gutter) 5rem }

.top {
  display: flex;
  flex-wrap: wrap;
  align-items: center;
  gap: 0.5rem 0.75rem;
  padding: 0.75rem var(--gutter);
  background: var(--night);
  color: #fff;
}
.top hgroup { flex: 1 1 12rem; display: grid; gap: 0; min-width: 0 }
.top hgroup p { margin: 0; color: #c3bdf0; font-size: 0.75rem }
.top h1 { font-size: 1.4rem; line-height: 1.2; overflow-wrap: anywhere }
.top > .primary { background: var(--lantern); color: var(--night); font-weight: 600 }
.top > .primary:hover { background: #ffdd94 }
.logo {
  display: grid;
  place-items: center;
  width: 2.5rem;
  height: 2.5rem;
  border-radius: 12px 12px 12px 2px;
  background: var(--lantern);
  color: var(--night);
  font-size: 1.3rem;
}

/* A game's text, wherever it's shown. */
.game-text { display: block; white-space: pre-wrap; overflow-wrap: anywhere }
.placeholder, .rewording code {
  padding: 0 0.25em;
  border: 0;
  border-radius: 4px;
  background: light-dark(#ebe8ff, #38326b);
  color: light-dark(#3d32a8, #d3ceff);
  font: 0.85em var(--font-mono, monospace);
}
.label { font: 0.75rem var(--font-mono, monospace); overflow-wrap: anywhere }
.length { color: var(--muted-foreground); font-size: 0.75rem; font-variant-numeric: tabular-nums }
.length.over { color: var(--bad); font-weight: 700 }
.problem { display: flex; padding: 0; gap: 0.35rem; color: var(--bad); font-size: 0.8rem; overflow-wrap: anywhere }
.problem svg { flex: none; margin-top: 0.15em }
.old { display: block; padding-inline-start: 0.5rem; border-inline-start: 2px solid #eeb044 }
.old small { display: block; color: var(--caution); font-size: 0.7rem; font-weight: 600 }

/* A rewording is one line, so it needs no frame, and no talk of paragraphs. */
.rewording .prose-toolbar,
.rewording .prose-row:is([data-change="added"], [data-change="removed"]) .prose-note { display: none }
.rewording.prose-diff, .rewording.prose-diff .prose-row {
  margin: 0;
  padding: 0;
  background: none;
  line-height: inherit;
}

.stage-name { display: inline-flex; align-items: center; gap: 0.35rem; color: var(--tone); font: 600 0.75rem var(--font-sans) }

/* Dialogs hang from the top, so that they don't jump about as their contents grow. */
dialog.frame {
  display: flex;
  flex-direction: column;
  gap: 0.85rem;
  width: min(42rem, 100vw - 1rem);
  max-width: none;
  max-height: 92dvh;
  margin-top: 4dvh;
  padding: var(--frame-padding);
  scroll-padding-bottom: 6rem;
  --frame-padding: 1.5rem;
  --code-max-height: 48dvh;
}
dialog.frame.broad { width: min(76rem, 100vw - 1rem) }
.frame > * { flex: none; margin-block: 0 }
.frame > h3:not(:first-of-type) { padding-top: 1rem; border-top: 1px solid var(--border) }
.frame > :is(h3, label[for], .outcome) { margin-bottom: -0.5rem }
.frame-title { display: flex; align-items: center; justify-content: space-between; gap: 1rem }
.frame-title h2 { margin: 0; overflow-wrap: anywhere }

/* The buttons stay in sight, and the rest of a long dialog scrolls under them. */
.frame-buttons {
  position: sticky;
  bottom: calc(-1 * var(--frame-padding));
  z-index: 5;
  display: flex;
  flex-wrap: wrap;
  align-items: center;
  justify-content: end;
  gap: 0.5rem;
  margin: 0 calc(-1 * var(--frame-padding)) calc(-1 * var(--frame-padding));
  padding: 0.75rem var(--frame-padding);
  border-top: 1px solid var(--border);
  background: inherit;
}
.frame-buttons > :is(label, p) { margin: 0 auto 0 0 }

.halves { display: grid; grid-template-columns: minmax(0, 5fr) minmax(0, 6fr); gap: 1.25rem }
.halves > .stack { max-height: 66dvh; overflow-y: auto }
.halves > .stack > * { flex: none; margin-block: 0 }
.paste { display: flex; flex-direction: column; gap: 0.5rem; --code-min-height: 22dvh; --code-max-height: 22dvh }
.halves .paste { --code-min-height: 60dvh; --code-max-height: 60dvh }
.workloads { display: flex; flex-wrap: wrap; gap: 0.25rem 1.75rem }
.workloads dt { color: var(--muted-foreground); font-size: 0.8rem }
.workloads dd { margin: 0; font-weight: 600 }

/* Each kind of change has one color too. */
.kind {
  flex: none;
  padding: 0.1em 0.55em;
  border-radius: 1em;
  background: light-dark(oklch(94% 0.05 var(--hue)), oklch(33% 0.06 var(--hue)));
  color: light-dark(oklch(40% 0.12 var(--hue)), oklch(88% 0.09 var(--hue)));
  font-size: 0.72rem;
  font-weight: 600;
  white-space: nowrap;
  --hue: 300;
}
.kind[data-kind="added"] { --hue: 150 }
.kind[data-kind="reworded"] { --hue: 75 }
.kind[data-kind="renamed"] { --hue: 250 }
.kind[data-kind="removed"] { --hue: 25 }
.guess { display: block; color: var(--caution); font-weight: 600 }
.change-counts { --gap: 0.35rem }
.change-counts .kind { font-size: 0.85rem }

.alert:is(.style-hints, .respelled) { display: block; overflow-wrap: anywhere }
:is(.style-hints, .respelled) ul { margin-block: 0.25rem 0 }
.respelled ul { max-height: 6rem; overflow-y: auto; white-space: pre-wrap }
.alert.unreadable { flex-wrap: wrap; align-items: center }

.filters { display: flex; flex-wrap: wrap; gap: 0.5rem }
.filters :is(input, select) { flex: auto; width: 10rem }
.toolbar { display: flex; flex-wrap: wrap; align-items: center; justify-content: space-between; gap: 0.5rem 1rem }
.section { --background: var(--paper); display: grid; grid-template-columns: minmax(0, 1fr); gap: 0.75rem; margin: 0; padding: 0 }
.section > .row > h2 { margin: 0 }

/* In a narrower window a table's rows are cards, which have no edges to keep clear of. */
@media (width > 48rem) {
  .section :is(th, td):first-child { padding-inline-start: 1rem }
  .section :is(th, td):last-child { padding-inline-end: 1rem }
}

@media (width < 48rem) {
  .top { gap: 0.5rem 0.25rem }
  .top hgroup { flex-basis: 80%; padding-inline-start: 0.5rem }
  .top > .primary { margin-inline-start: auto }
  .top > .primary svg { display: none }
  .frame-buttons > label { flex-basis: 100% }
  .halves { grid-template-columns: minmax(0, 1fr) }
  .halves > .stack { max-height: none }
  .halves .paste { --code-min-height: 25dvh; --code-max-height: 25dvh }
}
