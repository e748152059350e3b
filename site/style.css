@import "stet/look";

@palette { color: #1f4f8f; gray: cool }

:root {
  --radius: 8px;
  --mono: ui-monospace, "SF Mono", "Cascadia Mono", "D2Coding", "Liberation Mono", monospace;
  --bar: #14263f;
}

html, body { background: var(--sidebar) }

/* The frame */

.top-bar {
  display: flex;
  align-items: center;
  gap: 0.5rem;
  min-height: 3.25rem;
  padding-inline: max(1rem, (100% - 72rem) / 2);
  background: var(--bar);
  color: #fff;
}

.top-bar .brand { display: flex; align-items: center; gap: 0.5rem; font-weight: 600; color: inherit }

.top-bar > button { color: inherit }
.top-bar > button:hover:enabled, .top-bar > button[aria-expanded="true"] { background: #ffffff22 }
.top-bar > button:disabled { background: none; color: #ffffff99 }
.top-bar .end { margin-inline-start: auto }

.workspace {
  display: flex;
  flex-direction: column;
  gap: 1.25rem;
  max-width: 74rem;
  margin-inline: auto;
  padding: 1.5rem 1rem 5rem;
}

/* A save can fail wherever the page has been scrolled to. */
.unsaved { position: sticky; top: 0.5rem; z-index: 10; background: linear-gradient(var(--destructive-soft) 0 0), var(--card) }

.unread { display: flex; flex-wrap: wrap; align-items: center; gap: 0.5rem }
.unread p { flex: 1 1 20rem; margin: 0 }
.unread button { background: var(--card) }

.problem-menu { min-width: 0 }
.problem-menu span { overflow: hidden; text-overflow: ellipsis }
.shelf { padding-block: 5rem }
.shelf .row { justify-content: center }
.first-steps { display: grid; grid-template-columns: repeat(auto-fit, minmax(15rem, 1fr)); gap: 1rem; margin: 0; padding: 0 }
.first-steps li { display: flex; flex-direction: column; margin: 0 }
.first-steps h2 { display: flex; align-items: center; justify-content: space-between }
.first-steps p { flex: 1 }

.problem-head { display: flex; align-items: start; justify-content: space-between; gap: 1rem; overflow-wrap: anywhere }
.problem-head button { flex: none }
.problem-head p { margin: 0.25rem 0 0; color: var(--muted-foreground) }
.screen { display: grid; grid-template-columns: minmax(0, 1fr); gap: 1rem; padding: 0 }
.code { font-family: var(--mono) }

.section-head { display: flex; flex-wrap: wrap; align-items: end; justify-content: space-between; gap: 0.75rem }
.section-head hgroup { max-width: 48rem }
.section-head p { color: var(--muted-foreground) }

:is(.workspace, .editor, .details) :is(h1, h2, h3) { margin: 0 }

/* Every table is drawn as a sheet of paper on the desk. */
.sheet { margin: 0; padding: 0; --row-background: var(--card); border: 1px solid var(--border); border-radius: var(--radius); background: var(--card) }
.sheet thead th { padding-block: 0.5rem }

@media (width >= 48rem) {
  .sheet :is(th, td):first-child { padding-inline-start: 1rem }
  .sheet :is(th, td):last-child { padding-inline-end: 1rem }
}

/* Findings */

.findings { display: grid; gap: 0.5rem; margin: 0; padding: 0; list-style: none }

.finding {
  --tone: var(--primary-text);
  display: flex;
  align-items: center;
  gap: 0.875rem;
  margin: 0;
  padding: 0.625rem 1rem;
  border: 1px solid var(--border);
  border-radius: var(--radius);
  background: var(--card);
}

.finding[data-severity="unfair"] { --tone: var(--destructive); background: var(--destructive-soft); border-color: transparent }
.finding[data-severity="unknown"] { --tone: var(--warning); background: var(--warning-soft); border-color: transparent }
.finding.fair { --tone: var(--success); background: var(--success-soft); border-color: transparent }
.finding > button { flex: none; border: 1px solid var(--border); background: var(--card) }
.finding > button:hover { background: var(--secondary) }
.findings:empty { display: none }
.more { justify-self: start }
.finding > svg { flex: none; width: 1.25rem; height: 1.25rem; color: var(--tone) }
.finding > div { flex: 1; min-width: 0; overflow-wrap: anywhere }
.finding p { margin: 0; color: var(--muted-foreground) }

/* The scoreboard */

.group-head small, .solution-name small { display: block; font-weight: 400; color: var(--muted-foreground) }
.group-head { color: var(--foreground); font-weight: 600; vertical-align: top }
.group-head small { white-space: pre; font-size: 0.75rem; line-height: 1.3 }
.solution-name > * { max-width: 15rem; overflow: hidden; text-overflow: ellipsis }
.solution-name button { display: block; font-weight: 600 }
.scoreboard .tile-cell, .scoreboard .group-head { padding-inline: 0.25rem; text-align: center }
.scoreboard :is(th, td):nth-child(3) { padding-inline-end: 1.5rem }
.scoreboard .group-head { width: 10.5rem }
.kind { font-weight: 600; color: var(--success) }
.kind[data-kind="wrong"] { color: var(--destructive) }
.kind[data-kind="slow"] { color: var(--warning) }
.score, .deserved { font-size: 1.125rem; font-variant-numeric: tabular-nums }
.score { font-weight: 700 }
.score.off { color: var(--destructive) }
.deserved { color: var(--muted-foreground) }

.tile {
  display: flex;
  align-items: center;
  justify-content: center;
  gap: 0.375rem;
  min-width: 5.5rem;
  height: 2.125rem;
  padding-inline: 0.625rem;
  border-radius: 6px;
  font-weight: 600;
  white-space: nowrap;
}

.tile[data-standing="earned"] { background: var(--success-soft); color: var(--success) }
.tile[data-standing="stopped"] { background: var(--muted); color: var(--muted-foreground); font-weight: 400 }
.tile[data-standing="undecided"] { border: 1px dashed var(--warning-mark); background: var(--warning-soft); color: var(--warning) }
.tile[data-standing="slips_through"] { background: var(--destructive-fill); color: var(--destructive-foreground) }
.tile[data-standing="wrongly_failed"] { border: 2px solid var(--destructive); color: var(--destructive) }

/* Choosing the time limit */

.limit-range { display: flex; gap: 0.875rem; padding: 0.625rem 1rem; border-radius: var(--radius); background: var(--warning-soft); overflow-wrap: anywhere }
.limit-range > svg { flex: none; width: 1.25rem; height: 1.25rem; color: var(--warning) }
.limit-range.met { background: var(--success-soft) }
.limit-range.met > svg { color: var(--success) }
.limit-range p { margin: 0; color: var(--muted-foreground) }
.limit-range .outside { color: var(--warning); font-weight: 600 }
.sheet.longest :is(th, td):first-child { padding-inline-start: 1rem }
.longest .time { font-size: inherit; font-weight: 600 }
.longest strong, .longest .where { display: block; max-width: 15rem; overflow: hidden; text-overflow: ellipsis }
.longest .where { color: var(--muted-foreground) }

/* Tests */

.test-name small { display: block; max-width: 15rem; overflow: hidden; color: var(--muted-foreground); font-size: 0.75rem; text-overflow: ellipsis }
.sizes { font-variant-numeric: tabular-nums }
.tests :is(th, td):not(:last-child) { text-align: start }
.tests th button { flex-direction: row }
.catches { display: grid }
.sole { display: flex; align-items: center; gap: 0.25rem; color: var(--primary-text); font-weight: 600 }
.sole svg { flex: none }
.actions { display: flex; justify-content: end }
.tests.sheet .tick-cell { width: 1px; padding: 0 }
.tests .tick { display: flex; align-items: center; gap: 0.75rem; min-height: 2.75rem; padding-inline: 1rem 0.5rem }
.tests .tick input { margin: 0 }
.tests tbody tr:has(.tick :checked) { --row-background: var(--selected) }

/* It floats, so that it's in reach from any row, and the first tick doesn't move the next box. */
.tick-bar {
  position: fixed;
  inset: auto 1rem 1rem;
  z-index: 10;
  display: flex;
  align-items: center;
  width: fit-content;
  margin-inline: auto;
  padding: 0.5rem;
  border: 1px solid var(--border);
  border-radius: var(--radius);
  background: var(--card);
  box-shadow: 0 4px 16px #00000033;
}

.tick-bar p { margin: 0 }
.tick-bar p:not(:empty) { padding-inline: 0.5rem 1rem }
.tick-bar button { flex: none }
html:has(.tick-bar) { scroll-padding-bottom: 5rem }
html:has(.tick-bar) .toasts { --toasts-inset: auto 1rem 5rem auto }

.group-chips { display: inline-flex; gap: 3px; vertical-align: middle }

.group-chip, .group-gap {
  display: inline-grid;
  flex: none;
  place-items: center;
  width: 1.375rem;
  height: 1.375rem;
  border-radius: 5px;
  background: var(--group-tint);
  color: var(--group-ink);
  font-size: 0.75rem;
  font-weight: 700;
}

.group-gap { background: radial-gradient(circle, var(--border) 2px, transparent 2.5px) }

[data-hue="1"] { --group-tint: var(--tint-1); --group-ink: var(--ink-1) }
[data-hue="2"] { --group-tint: var(--tint-2); --group-ink: var(--ink-2) }
[data-hue="3"] { --group-tint: var(--tint-3); --group-ink: var(--ink-3) }
[data-hue="4"] { --group-tint: var(--tint-4); --group-ink: var(--ink-4) }
[data-hue="5"] { --group-tint: var(--tint-5); --group-ink: var(--ink-5) }
[data-hue="6"] { --group-tint: var(--tint-6); --group-ink: var(--ink-6) }

/* Groups */

.groups > li { padding: 0.875rem 0.75rem; border: 1px solid var(--border); border-radius: var(--radius); background: var(--card) }
.group-card { display: flex; flex: 1; align-items: center; gap: 0.5rem 1rem; min-width: 0 }
.group-card .group-chip { width: 2.5rem; height: 2.5rem; border-radius: var(--radius); font-size: 1.125rem }
.group-facts { display: grid; min-width: 5.5rem }
.group-facts small, .largest:not(.warning) { color: var(--muted-foreground) }

.rulers {
  display: grid;
  flex: 1;
  grid-template-columns: 9rem 1fr 9rem;
  align-items: center;
  gap: 0.5rem 1.25rem;
  overflow-wrap: anywhere;
}

.limit { text-align: end; font-variant-numeric: tabular-nums }
.ruler { position: relative; height: 1.125rem; background: linear-gradient(var(--border) 0 0) center / 100% 1px no-repeat }
.ruler > * { position: absolute }

/* The padding leaves room for a dot at either end. */
.allowed { box-sizing: content-box; left: -0.5625rem; height: 100%; padding-inline: 0.5625rem; border-radius: 1rem; background: var(--group-tint) }
.dot { top: 50%; width: 0.75rem; height: 0.75rem; border: 1.5px solid var(--group-tint); border-radius: 50%; background: var(--group-ink); translate: -50% -50% }

/* The smaller set */

.fates { display: grid; grid-template-columns: repeat(auto-fit, minmax(min(100%, 24rem), 1fr)); align-items: start; gap: 1rem }
.fates > * { min-width: 0 }
.fate { overflow: hidden; border: 1px solid var(--border); border-radius: var(--radius); background: var(--card) }
.fate h3 { display: flex; align-items: center; gap: 0.5rem; padding: 0.625rem 1rem; background: var(--secondary) }
.kept h3 { background: var(--success-soft); color: var(--success) }
.fate ul { margin: 0; padding: 0 }
.fate li { display: flex; align-items: center; gap: 0.75rem; margin: 0; padding: 0.625rem 0.5rem 0.625rem 1rem; border-top: 1px solid var(--border) }
.fate li > div { display: grid; flex: 1; overflow-wrap: anywhere }
.fate .group-chips, .placement .group-chips { flex-wrap: wrap }
.fate .group-chips { max-width: 6.125rem }
.fate [aria-pressed="true"] svg { fill: currentColor }
.reason { color: var(--muted-foreground) }
.comparison table { min-width: 0 !important }

/* Editors */

dialog.editor { width: min(34rem, 100vw - 1.5rem); max-width: none }
.editor form { max-width: none }
.editor textarea { max-height: 14rem }
.editor .tall { min-height: 9rem; white-space: pre }
.tally:empty { display: none }
.editor footer { justify-content: end }
.amount-fields { display: grid; grid-template-columns: repeat(auto-fit, minmax(8rem, 1fr)); gap: 0.75rem }
.placement { margin: 0 }
.dimensions { display: grid; justify-items: start; gap: 0.5rem }
.dimension { display: flex; gap: 0.25rem }
.deserved-groups { display: grid; gap: 0.5rem }
.deserved-groups label { display: flex; align-items: center; gap: 0.5rem }
.deserved-groups .end { margin-inline-start: auto }
.deserved-total { margin: 0; font-weight: 600; text-align: end }

dialog.details { width: min(48rem, 100vw - 1.5rem); max-width: none }
.details > header { display: flex; flex-wrap: nowrap; align-items: start; justify-content: space-between; overflow-wrap: anywhere }

.group-run {
  display: grid;
  grid-template-columns: 1fr auto;
  align-items: center;
  gap: 0.5rem;
  padding-top: 0.75rem;
  border-top: 1px solid var(--border);
}

.group-run .tile { min-width: 9rem }
.group-run small { color: var(--muted-foreground); font-weight: 400 }

.group-run ul {
  display: grid;
  grid-column: 1 / -1;
  grid-template-columns: repeat(auto-fill, minmax(9.5rem, 1fr));
  gap: 0.375rem;
  margin: 0;
  padding: 0;
}

.group-run li { display: flex; align-items: center; gap: 0.375rem; margin: 0; font-size: 0.8125rem }
.group-run .time { color: var(--muted-foreground) }
.group-run ul:has(.time) { grid-template-columns: repeat(auto-fill, minmax(13.5rem, 1fr)) }
.group-run li > :last-child { overflow: hidden; text-overflow: ellipsis; white-space: nowrap }
.group-run .verdict { flex: none; width: 2.25rem; height: 1.375rem; font-size: 0.75rem }

/* Results */

.results { max-height: max(20rem, 100dvh - 22rem) }
.results :is(th, td):not(:first-child) { padding: 0.25rem; text-align: center }
.results tbody tr[aria-rowindex], .results tbody tr[aria-rowindex] > * { height: 2rem; padding-block: 0.125rem }
.result-test { display: flex; align-items: center; justify-content: space-between; gap: 0.5rem }
.results thead th, .results thead th * { white-space: normal; overflow-wrap: anywhere }
.result-test .group-chips { overflow: hidden }
.result-test > :first-child { flex: 1 0 6rem; overflow: hidden; text-overflow: ellipsis }
.brushes { --gap: 0.375rem }

.results-frame { position: relative }

.more-below {
  position: absolute;
  bottom: -0.9375rem;
  left: 50%;
  z-index: 5;
  display: flex;
  align-items: center;
  gap: 0.25rem;
  padding: 0.125rem 0.75rem;
  border-radius: 1rem;
  background: var(--bar);
  color: #fff;
  font-size: 0.75rem;
  white-space: nowrap;
  translate: -50%;
  pointer-events: none;
}

/* The grid reports on its own edits, which aren't used, so it would say that nothing had changed. */
.results-frame [role="status"] { display: none }

.solution-bar {
  display: flex;
  flex-wrap: wrap;
  align-items: center;
  gap: 0.5rem;
  min-height: 3.25rem;
  margin: 0;
  padding: 0.625rem 1rem;
  border-radius: var(--radius);
  background: var(--selected);
}

.solution-bar button { background: var(--card) }
.solution-bar p { flex: 1 1 16rem; margin: 0 }

.verdict {
  display: inline-grid;
  place-items: center;
  width: 3.25rem;
  height: 1.75rem;
  border: 1px dashed var(--input);
  border-radius: 6px;
  color: var(--muted-foreground);
  font: 700 0.8125rem var(--mono);
}

.run { display: inline-flex; flex: none; align-items: center; gap: 0.25rem; vertical-align: middle }
.time { font-size: 0.75rem; font-variant-numeric: tabular-nums; white-space: nowrap }
.results .time { min-width: 3.5rem; text-align: start }

/* A verdict with no time lines up with those that have one. */
.with-times .result-cell .verdict:not(:has(+ .time)) { margin-inline-end: 3.75rem }
.with-times .result-cell + .result-cell { border-inline-start: 1px solid var(--border) }
.verdict.recounted { width: 3.25rem; font-size: 0.75rem; white-space: nowrap }
.verdict[data-verdict] { border: none; background: var(--verdict-tint); color: var(--verdict-ink) }
.brushes .verdict { height: 2rem; box-shadow: inset 0 0 0 1px color-mix(in srgb, currentColor 35%, transparent) }

[data-verdict="accepted"] { --verdict-tint: var(--success-soft); --verdict-ink: var(--success) }
[data-verdict="wrong_answer"] { --verdict-tint: var(--destructive-soft); --verdict-ink: var(--destructive) }
[data-verdict="too_slow"] { --verdict-tint: var(--warning-soft); --verdict-ink: var(--warning) }
[data-verdict="out_of_memory"] { --verdict-tint: var(--tint-1); --verdict-ink: var(--ink-1) }
[data-verdict="crashed"] { --verdict-tint: var(--tint-4); --verdict-ink: var(--ink-4) }
[data-verdict="too_much_output"] { --verdict-tint: var(--tint-2); --verdict-ink: var(--ink-2) }
[data-verdict="badly_presented"] { --verdict-tint: var(--tint-6); --verdict-ink: var(--ink-6) }

/* Narrow screens */

@media (width <= 56rem) {
  .group-card { flex-wrap: wrap }
  .group-card .actions { margin-inline-start: auto }
  .rulers { order: 1; flex-basis: 100%; grid-template-columns: 6.5rem 1fr; gap: 0.125rem 1.25rem; padding-inline-end: 0.75rem }
  .limit { text-align: start }
  .largest { grid-column: 2 }
  .tests .sizes { white-space: normal }
}

@media (width < 48rem) {
  .top-bar { gap: 0.125rem }
  .finding { flex-wrap: wrap; align-items: start; gap: 0.5rem 0.75rem }
  .finding > div { flex-basis: calc(100% - 2rem) }
  .finding > button { margin-inline-start: 2rem }

  .tile { min-width: 0; padding-inline: 0.25rem; font-size: 0.8125rem }
  .tile svg { display: none }
  .group-run small { display: block }

  /* These tables become cards, with a label over each cell. */
  .scoreboard, .tests { padding-inline: 0.875rem }
  .sheet:is(.scoreboard, .tests) tbody tr { display: grid; grid-template-columns: repeat(2, minmax(0, 1fr)); gap: 0.5rem }
  .sheet:is(.scoreboard, .tests) tbody tr::before, .sheet:is(.scoreboard, .tests) tbody tr::after { display: none }
  .scoreboard.sheet tbody tr > * { display: block; grid-area: auto; margin: 0; padding: 0; text-align: start }
  .scoreboard.sheet tbody tr > :first-child { grid-column: 1 / -1 }

  /* A test's card has its tick box down the side, and the heading's box stays above them all. */
  .tests.sheet tbody tr { grid-template-columns: 2rem minmax(0, 1fr) minmax(0, 1fr); column-gap: 0.25rem; margin-inline: -0.875rem; padding-inline: 0.875rem }
  .tests.sheet tbody tr > * { display: block; margin: 0; padding: 0 }
  .tests.sheet tbody tr > :nth-child(1) { grid-area: 1 / 1 }
  .tests.sheet tbody tr > :nth-child(2) { grid-area: 1 / 2 / auto / -1; margin-inline-end: 4.5rem }
  .tests.sheet tbody tr > :nth-child(3) { grid-area: 2 / 2 }
  .tests.sheet tbody tr > :nth-child(4) { grid-area: 2 / 3 }
  .tests.sheet tbody tr > :nth-child(5) { grid-area: 3 / 2 / auto / -1 }
  .tests.sheet tbody tr > :nth-child(6) { grid-area: 1 / 3; justify-self: end }
  .tests.sheet thead, .tests.sheet thead tr, .tests.sheet .tick-cell { display: block; position: static; width: auto; height: auto }
  .tests.sheet thead { border-bottom: 1px solid var(--border) }
  .tests .tick { gap: 1.25rem; margin-inline-start: -0.875rem; padding-inline-start: 0.875rem }

  .scoreboard.sheet tbody tr > :not(:first-child)::before,
  .tests.sheet tbody tr > :nth-child(n + 3):not(:last-child)::before {
    all: unset;
    content: attr(data-label);
    display: block;
    color: var(--muted-foreground);
    font-size: 0.75rem;
  }

  .results table { width: max-content; min-width: 0; table-layout: auto }
  .results th { width: auto; min-width: 0 }
  .results :is(th, td):first-child { max-width: 9rem; padding-inline: 0.5rem }
  .results .group-chips { display: none }
  .brushes { --gap: 0.25rem }
  .brushes .verdict { width: 2.25rem }
}
