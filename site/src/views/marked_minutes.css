.minutes { font-family: var(--font-minutes); font-size: 1.02rem; line-height: 1.75; overflow-wrap: anywhere }
.minutes p { margin: 0 0 0.7em }

.sentence { border-radius: 3px; scroll-margin: 30vh; outline: none }
.sentence.cited { background: var(--highlighter); box-shadow: 0 0 0 4px var(--highlighter) }
sup { font: 600 0.65rem/0 var(--font-sans); color: var(--muted-foreground); margin-inline-end: 0.3em }

mark { color: inherit; background: color-mix(in srgb, var(--tone) 17%, transparent); border-radius: 3px; padding: 0.08em 0.2em }
.tone-member { background: none; padding: 0; font-weight: 700 }
.tone-doubtful { --tone: var(--warning-mark); text-decoration: underline wavy var(--tone) }
