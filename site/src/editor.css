#editor { --gap: 0.65rem; padding: 0.7rem 1.1rem 1rem; border-bottom: 3px double var(--rule); background: #fbf6e8 }
#editor :global(#answer) { font-weight: 700; letter-spacing: 0.07em; text-transform: uppercase }
#editor :global(textarea) { min-height: 3.6rem; font: 1.05rem/1.3 var(--font-serif); resize: none }

h2 { margin: 0; font-size: 1.25rem }

.hanging { margin: 0; padding: 0.45rem 0.65rem; border-radius: 3px; background: var(--blue-paper); font: 0.97rem/1.3 var(--font-serif) }
.standing { margin: -0.5rem 0 0; font: italic 1rem var(--font-serif) }
