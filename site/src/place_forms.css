.places { --gap: 0.4rem; outline: none }

.place { display: grid; grid-auto-flow: column; grid-template-columns: 3.6rem 5.8rem minmax(0, 1fr); gap: 0.4rem }
.place button { margin: 0 }
.apply { width: 100%; height: auto; padding-inline: 0.4rem; overflow-wrap: anywhere; white-space: normal }
