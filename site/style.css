@import "stet/look";

@palette { color: #17695f; gray: warm }

/* Yes and no are teal and vermilion, which people with red-green color blindness can tell apart. */
:root {
  --font-minutes: Charter, "Iowan Old Style", Georgia, "Liberation Serif", serif;
  --font-heading: var(--font-minutes);
  --paper: light-dark(#fbf7ee, #1f1d19);
  --highlighter: light-dark(#fde99a, #544716);
  --yes: light-dark(#137a70, #52c7b8);
  --no: light-dark(#c2431f, #f58c68);
  --abstain: light-dark(#8f6a00, #e2b93f);
  --neutral: light-dark(#6b6861, #a5a199);
  --attendance: light-dark(#2f66c0, #7fabf2);
  --business: light-dark(#8046b8, #c19af0);
}

.tone-attendance { --tone: var(--attendance) }
.tone-business { --tone: var(--business) }
.tone-tally { --tone: #d9a400 }
.tone-yes { --tone: var(--yes) }
.tone-no { --tone: var(--no) }

.page { display: grid; grid-template: auto minmax(0, 1fr) / minmax(0, 1fr) }
@media screen { .page { height: 100dvh } }

.masthead { display: flex; align-items: center; gap: 0.7rem; padding: 0.6rem 1.25rem; background: #123f3a; color: #f6f1e4 }
.masthead h1 { margin: 0; font-size: 1.3rem; line-height: 1.1; color: inherit }
.masthead p { margin: 0; color: #b9d2cc }
.masthead > svg { width: 1.4rem; height: 1.4rem; flex: none }

.panel { display: flex; flex-direction: column; gap: 1rem; padding: 1rem 1.25rem 2rem; overflow: auto; position: relative }
.panel > :not(dialog) { flex: none; margin: 0 }
.panel h2 { font-size: 1.15rem }

.masthead .row { margin-inline-start: auto }
.masthead .ghost { color: inherit }
.masthead .ghost:hover { background: #ffffff22 }

.half { display: grid; grid-template: auto minmax(0, 1fr) / minmax(0, 1fr); height: 100% }
.half > [role=tablist] { padding: 0.35rem 1.25rem 0; margin: 0 }
.sources { background: var(--paper) }
.sources textarea { width: 100%; max-width: none; max-height: none }
#minutes-text { flex: 1; field-sizing: fixed; resize: none; min-height: 10rem; font: 1rem/1.6 var(--font-minutes) }
#roster-text { min-height: 10rem }

.voting-table td { padding-block: 0.15rem; height: auto }
.voting-table .ballot-cell, .voting-table th:not(:has(button)) { text-align: center; padding-inline: 0.25rem }
.panel .vote-key { padding-inline-start: 1.8rem; font-size: 0.86rem; line-height: 1.6 }
.quoted { margin: 0; padding: 0.5rem 0.8rem; border: 0; border-radius: 6px; background: var(--paper); color: inherit; font: 1rem/1.6 var(--font-minutes) }
.correction-entry p { margin: 0; overflow-wrap: anywhere }
.missed-sentence .quoted { flex: 1 1 16rem }
.quoted small { font: 600 0.75rem var(--font-sans); color: var(--muted-foreground) }

@media (max-width: 860px) {
  .masthead { padding-inline: 0.75rem }
  .masthead h1 { font-size: 1.05rem }
  .masthead .row { flex-wrap: nowrap; gap: 0.2rem }
  .masthead button { padding-inline: 0.5rem; font-size: 0.8rem; white-space: nowrap }
  .masthead svg, .tagline { display: none }
  .half > [role=tablist], .panel { padding-inline: 0.75rem }
  .half > [role=tablist] { gap: 0.7rem }
  .half [role=tab] { font-size: 0.85rem }
  .halves { display: flex; width: auto; margin: 0.4rem 0.75rem }
  .halves button { flex: 1 }
}
