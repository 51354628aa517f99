.needs { margin: 0; padding: 0; border-top: 1px solid var(--rule); list-style: none }
.needs li { --gap: 0; padding: 2px 0; border-bottom: 1px solid var(--rule) }
.needs span { flex: 1 }
.needs .link { display: inline; text-align: start; white-space: normal }
