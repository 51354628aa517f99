.loose, .marked { --gap: 0 0.5rem; margin: 0; padding-left: 0.65rem; border-left: 3px solid var(--honey); font-size: 0.85rem }
.marked { border-color: var(--rule) }
