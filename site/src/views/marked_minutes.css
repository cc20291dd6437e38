.minutes { font-family: var(--font-minutes); font-size: 1.02rem; line-height: 1.75; overflow-wrap: anywhere }
.minutes p { margin: 0 0 0.7em }

.sentence { border-radius: 3px; scroll-margin: 30vh; cursor: pointer }
.sentence:hover { background: color-mix(in srgb, var(--highlighter) 35%, transparent) }
.sentence.missed { text-decoration: underline dotted var(--neutral); text-underline-offset: 0.25em }
.has-flag sup { padding: 0.1em 0.35em; border-radius: 1em; background: var(--destructive-fill); color: var(--destructive-foreground) }
.sentence.cited { background: var(--highlighter); box-shadow: 0 0 0 4px var(--highlighter) }
sup { font: 600 0.65rem/0 var(--font-sans); color: var(--muted-foreground); margin-inline-end: 0.3em }

mark { color: inherit; background: color-mix(in srgb, var(--tone) 17%, transparent); border-radius: 3px; padding: 0.08em 0.2em }
.tone-member { background: none; padding: 0; font-weight: 700 }
.tone-doubtful { --tone: var(--warning-mark); text-decoration: underline wavy var(--tone) }

.correction {
  display: inline-block; padding: 0.1em 0.4em; border: 1px dashed var(--primary-text); border-radius: 5px;
  font: 0.82rem/1.5 var(--font-sans); color: var(--primary-text); background: var(--background);
}
.correction :global(svg) { display: inline; width: 0.9em; height: 0.9em; margin-inline-end: 0.3em; vertical-align: -0.1em }
