.legend { --gap: 0.1rem 1.1rem; padding: 0.4rem 1rem 0.6rem; color: var(--pencil); font-size: 0.8rem }
.legend b { color: var(--ink) }

.key::before { content: ""; display: inline-block; width: 1.3rem; margin-right: 0.4rem; border-top: 2px solid var(--ink); vertical-align: middle }
.key.spare::before { border-top-style: dotted }
.key.blocked::before { border-color: var(--red-ink) }

@media (hover: none) { .for-mouse { display: none } }
@media (hover: hover) { .for-touch { display: none } }
