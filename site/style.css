@import "stet/look";

@palette { color: #17695f; gray: warm }

/* Yes and no are teal and vermilion, which people with red-green color blindness can tell apart. */
:root {
  --font-minutes: Charter, "Iowan Old Style", Georgia, "Liberation Serif", serif;
  --font-heading: var(--font-minutes);
  --paper: light-dark(#fbf7ee, #1f1d19);
  --highlighter: light-dark(#fde99a, #544716);
  --yes: light-dark(#137a70, #52c7b8);
  --no: light-dark(#c2431f, #f58c68);
  --abstain: light-dark(#8f6a00, #e2b93f);
  --neutral: light-dark(#6b6861, #a5a199);
  --attendance: light-dark(#2f66c0, #7fabf2);
  --business: light-dark(#8046b8, #c19af0);
}

.tone-attendance { --tone: var(--attendance) }
.tone-business { --tone: var(--business) }
.tone-tally { --tone: #d9a400 }
.tone-yes { --tone: var(--yes) }
.tone-no { --tone: var(--no) }
