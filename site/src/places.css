.places { --gap: 0.4rem; outline: none }

.place { display: grid; grid-auto-flow: column; grid-template-columns: 3.6rem 5.8rem minmax(0, 1fr); gap: 0.4rem }
.place button { margin: 0 }
.apply { display: block; width: 100%; padding-inline: 0.4rem; overflow: hidden; text-overflow: ellipsis; white-space: nowrap }
