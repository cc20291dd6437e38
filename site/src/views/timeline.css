.tracks { display: grid; grid-template-columns: max-content minmax(min-content, 1fr); gap: 0.3rem 1rem; align-items: center; overflow-x: auto; font-size: 0.88rem }
.scale, .track { display: grid; grid-auto-flow: column; grid-auto-columns: minmax(1.6rem, 1fr); gap: 2px }
.scale { text-align: center; font-weight: 600 }

.bar {
  display: block; height: 1.45rem; min-height: 0; width: 100%; padding: 0 0.3rem; border-radius: 5px; overflow: hidden;
  font: 600 0.7rem/1.3rem var(--font-sans); text-align: start;
}
.is-inside { background: color-mix(in srgb, var(--attendance) 32%, transparent) }
.is-chairing { background: var(--attendance); color: var(--background) }
.is-outside { border: 1px dashed var(--neutral) }
.is-in_question { background: repeating-linear-gradient(135deg, var(--highlighter) 0 5px, transparent 5px 9px) }
.is-unconfirmed { border: 2px dotted var(--attendance) }
.is-unstated { background: var(--accent) }

.legend { font-size: 0.82rem; gap: 0.4rem 1.1rem }
.legend span { display: flex; align-items: center; gap: 0.4rem }
.legend .bar { width: 1.4rem; height: 0.9rem }
