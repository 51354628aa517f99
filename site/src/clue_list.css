.clue-list { padding: 0 1.1rem 1.5rem }

header { position: sticky; top: 0; z-index: 1; padding: 0.7rem 0 0.4rem; background: var(--paper) }
header label { font-size: 0.8rem; font-weight: 400 }
.options { flex-basis: 100%; column-gap: 1.1rem }

h2 { margin: 0; font-size: 1.25rem }
h3 { margin: 0.6rem 0 0.2rem; color: var(--pencil); font: 700 0.7rem var(--font-sans); letter-spacing: 0.14em; text-transform: uppercase }
ul { margin: 0; padding: 0; list-style: none }

li button {
  display: grid;
  grid-template-columns: fit-content(45%) minmax(0, 1fr);
  align-items: baseline;
  gap: 0.55rem;
  width: 100%;
  min-height: 0;
  padding: 2px 0;
  font: 0.97rem/1.3 var(--font-serif);
  overflow-wrap: anywhere;
  text-align: start;
  white-space: normal;
  user-select: text;
}

li button:hover { background: var(--cream) }
li button[aria-pressed="true"] { background: var(--selected) }
li b { min-width: 1.8rem; padding-inline: 2px; border-radius: 3px; background: var(--shade); text-align: center }
li.stuck b { background: #f7dcd5; color: var(--red-ink) }
li small { color: var(--pencil); font: 700 0.68rem var(--font-sans); letter-spacing: 0.06em }
