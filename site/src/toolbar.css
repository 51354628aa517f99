.toolbar {
  display: flex;
  flex-wrap: wrap;
  grid-column: 1 / -1;
  align-items: center;
  gap: 0.4rem 0.8rem;
  padding: 0.5rem 1rem;
  border-bottom: 3px double var(--rule);
}

.logo { width: 2.3rem; overflow: visible; color: #2a2416 }
.names { flex: 1 1 14rem }
.tools { display: flex; flex-wrap: wrap; gap: 0.25rem }

h1 { margin: 0; color: var(--pencil); font: 700 0.65rem var(--font-sans); letter-spacing: 0.14em; text-transform: uppercase }

.names :global(input) {
  width: min(100%, 28rem);
  height: auto;
  min-height: 0;
  margin-left: -4px;
  padding: 0 3px;
  border-color: transparent;
  background: none;
  box-shadow: none;
  font: 700 1.45rem/1.2 var(--font-serif);
}

.names :global(input:hover), .names :global(input:focus) { border-color: var(--rule); background: var(--paper) }

@media (max-width: 30rem) {
  .tools { flex: 1; justify-content: space-between; gap: 0 }
  .tools :global(button:not(.icon)) { padding-inline: 0.45rem; font-size: 0.8rem }
}
