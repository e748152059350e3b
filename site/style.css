@import "stet/look";

@palette { color: #1f4f8f; gray: cool }

:root {
  --radius: 8px;
  --mono: ui-monospace, "SF Mono", "Cascadia Mono", "D2Coding", "Liberation Mono", monospace;
  --bar: #14263f;
}

html, body { background: var(--sidebar) }

/* The frame */

.top-bar {
  display: flex;
  align-items: center;
  gap: 0.5rem;
  min-height: 3.25rem;
  padding-inline: max(1rem, (100% - 72rem) / 2);
  background: var(--bar);
  color: #fff;
}

.top-bar .brand { display: flex; align-items: center; gap: 0.5rem; font-weight: 600; color: inherit }

.workspace {
  display: grid;
  grid-template-columns: minmax(0, 1fr);
  gap: 1.25rem;
  max-width: 74rem;
  margin-inline: auto;
  padding: 1.5rem 1rem 5rem;
}

.section-head { display: flex; flex-wrap: wrap; align-items: end; justify-content: space-between; gap: 0.75rem }
.section-head p { color: var(--muted-foreground) }

h1, h2, h3 { margin: 0 }

/* Every table is drawn as a sheet of paper on the desk. */
.sheet { --row-background: var(--card); border: 1px solid var(--border); border-radius: var(--radius); background: var(--card) }
.sheet :is(th, td):first-child { padding-inline-start: 1rem }
.sheet :is(th, td):last-child { padding-inline-end: 1rem }
.sheet thead th { padding-block: 0.5rem }

/* Findings */

.findings { display: grid; gap: 0.5rem; margin: 0; padding: 0; list-style: none }

.finding {
  --tone: var(--primary-text);
  display: flex;
  align-items: center;
  gap: 0.875rem;
  padding: 0.75rem 1rem;
  border: 1px solid var(--border);
  border-radius: var(--radius);
  background: var(--card);
}

.finding[data-severity="unfair"] { --tone: var(--destructive); background: var(--destructive-soft); border-color: transparent }
.finding[data-severity="unknown"] { --tone: var(--warning); background: var(--warning-soft); border-color: transparent }
.finding > svg { flex: none; width: 1.25rem; height: 1.25rem; color: var(--tone) }
.finding > div { flex: 1; min-width: 0; overflow-wrap: anywhere }
.finding p { margin: 0; color: var(--muted-foreground) }

/* The scoreboard */

.group-head small, .solution-name small { display: block; font-weight: 400; color: var(--muted-foreground) }
.group-head { color: var(--foreground); font-weight: 600; vertical-align: top }
.group-head small { white-space: normal; font-size: 0.75rem; line-height: 1.3 }
.solution-name small, .solution-name strong { overflow: hidden; text-overflow: ellipsis }
.scoreboard .tile-cell, .scoreboard .group-head { padding-inline: 0.25rem; text-align: center }
.kind { font-weight: 600; color: var(--success) }
.kind[data-kind="wrong"] { color: var(--destructive) }
.kind[data-kind="slow"] { color: var(--warning) }
.score, .deserved { font-size: 1.125rem; font-variant-numeric: tabular-nums }
.score { font-weight: 700 }
.score.off { color: var(--destructive) }
.deserved { color: var(--muted-foreground) }

.tile {
  display: flex;
  align-items: center;
  justify-content: center;
  gap: 0.375rem;
  min-width: 7.5rem;
  height: 2.125rem;
  padding-inline: 0.625rem;
  border-radius: 6px;
  font-weight: 600;
  white-space: nowrap;
}

.tile[data-standing="earned"] { background: var(--success-soft); color: var(--success) }
.tile[data-standing="stopped"] { background: var(--muted); color: var(--muted-foreground); font-weight: 400 }
.tile[data-standing="undecided"] { border: 1px dashed var(--warning-mark); background: var(--warning-soft); color: var(--warning) }
.tile[data-standing="slips_through"] { background: var(--destructive-fill); color: var(--destructive-foreground) }
.tile[data-standing="wrongly_failed"] { border: 2px solid var(--destructive); color: var(--destructive) }
