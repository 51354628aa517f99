.label-form { display: grid; grid-template-columns: 3.6rem 5.8rem minmax(0, 1fr); gap: 0.4rem }
.label-form button { display: block; width: 100%; margin: 0; overflow: hidden; text-overflow: ellipsis; white-space: nowrap }
