.ballot-icon { width: 1.35rem; height: 1.35rem; flex: none; vertical-align: middle }

.ballot { color: var(--tone, var(--neutral)) }
.ballot.abstain { color: var(--abstain) }
.ballot circle { fill: currentColor; stroke: currentColor; stroke-width: 1.3 }
.ballot path { fill: none; stroke: currentColor; stroke-width: 1.7; stroke-linecap: round; stroke-linejoin: round }
.basis-recorded path { stroke: var(--background) }
.basis-deduced circle { fill-opacity: 0.1 }
.basis-unknown circle { fill-opacity: 0.17; stroke: none }
.ballot.absent circle { fill: transparent; stroke-width: 0.9; stroke-dasharray: 2 2.13 }
.ballot .corrected { fill: var(--foreground); stroke: var(--background); stroke-width: 1 }

.citation {
  display: inline; padding: 0 0.35em; min-height: 0; width: auto; border-radius: 4px;
  font: 600 0.78rem/1.5 var(--font-sans); color: var(--primary-text); background: var(--selected);
}
.citation:hover { background: var(--highlighter) }

.flag { display: flex; gap: 0.5rem; margin: 0; padding: 0.5rem 0.75rem; border-radius: var(--radius); background: var(--secondary) }
.flag :global(svg) { flex: none; margin-top: 0.2em }
.flag-contradiction { background: var(--destructive-soft) }
.flag-contradiction b, .flag-contradiction :global(svg) { color: var(--destructive) }
.flag-unclear { background: var(--warning-soft) }
.flag-unclear b, .flag-unclear :global(svg) { color: var(--warning) }
