.findings { --gap: 0.65rem; padding: 0.9rem 1.1rem; border-bottom: 3px double var(--rule); background: #fbf6e8 }

h2 { margin: 0; font-size: 1.35rem }
h3 { margin: 0 0 0.25rem; color: var(--pencil); font: 700 0.7rem var(--font-sans); letter-spacing: 0.14em; text-transform: uppercase }

.fault { margin: 0; padding-left: 0.65rem; border-left: 3px solid var(--red-ink); font: 0.97rem/1.3 var(--font-serif) }
.fault b { color: var(--red-ink) }
.fault.mild { border-color: var(--honey) }
.fault.mild b { color: inherit }

.name { font: 700 0.75rem var(--font-sans); letter-spacing: 0.05em; overflow-wrap: anywhere; white-space: normal }

ol { margin: 0; padding: 0; list-style: none }
li { display: grid; grid-template-columns: 6.5rem 1fr 6.3rem; align-items: center; gap: 0.5rem }
li small { text-align: end }

.bar { display: flex; height: 6px; border-radius: 3px; background: var(--rule) }
.bar span { border-radius: inherit; background: var(--ink); transition: width 0.45s }
