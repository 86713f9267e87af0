.lane { display: grid; grid-template-columns: minmax(0, 1fr); gap: 0.5rem; margin-bottom: 0.75rem }
.lane > header { display: flex; flex-wrap: wrap; align-items: center; gap: 0.25rem 0.75rem }
h2 { min-width: 7rem; margin: 0; font: 700 1.3rem var(--font-heading) }

.progress { display: flex; flex: 0 1 14rem; height: 0.5rem; border-radius: 1rem; overflow: hidden }
.progress span { background: var(--fill); transition: flex-grow 0.3s }
.ready { font-size: 0.85rem }

.stages { display: grid; grid-template-columns: repeat(4, minmax(15rem, 1fr)); gap: 0.6rem; overflow-x: auto }
.stage {
  position: relative;
  display: flex;
  flex-direction: column;
  border-radius: 10px;
  background: color-mix(in srgb, var(--fill) 14%, var(--paper));
}
.stage[data-stage="untranslated"] { background: color-mix(in srgb, var(--fill) 35%, var(--paper)) }
h3 {
  display: flex;
  align-items: center;
  gap: 0.4rem;
  padding: 0.55rem 0.75rem 0.35rem;
  color: var(--tone);
  font: 600 0.8rem var(--font-sans);
}
.count { padding: 0 0.45em; border-radius: 1em; background: color-mix(in srgb, var(--fill) 25%, transparent) }
.review-all { position: absolute; inset: 0.5rem 0.75rem auto auto; color: var(--tone); font-size: 0.8rem }

.cards {
  flex: 1;
  display: flex;
  flex-direction: column;
  gap: 0.4rem;
  min-height: 4rem;
  max-height: 20rem;
  margin: 0;
  padding: 0.2rem 0.45rem 0.45rem;
  overflow-y: auto;
  list-style: none;
  scrollbar-width: thin;
}
.cards > :global(li) {
  flex: none;
  align-items: start;
  gap: 0.1rem;
  padding: 0.5rem 0.5rem 0.55rem 0.15rem;
  border: 1px solid transparent;
  border-radius: 8px;
  background: var(--sheet);
  box-shadow: 0 1px 2px #0002;
}
.cards > :global(li:hover), .cards > :global(li:has(.just-moved)) { border-color: var(--tone) }
.cards > :global(li > button) { margin: -0.35rem -0.25rem; opacity: 0.5 }

/* A lane that's shown alone has the window to itself. */
.lane:only-of-type .cards { max-height: max(20rem, 100dvh - 19rem) }
.stages[hidden] { display: none }
