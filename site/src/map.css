.map { position: relative; display: grid; grid-template: minmax(0, 1fr) auto / minmax(0, 1fr) }

#frame { position: relative; overflow: hidden }
#sheet { position: relative; margin: auto }

.natural { position: absolute; inset: 0 auto auto 0; transform-origin: 0 0; user-select: none }

.zone {
  position: absolute;
  padding: 12px 30px;
  background: var(--shade);
  transition: top 0.45s, height 0.45s, width 0.45s;
  animation: wash 0.5s calc(var(--step) * 0.1s) backwards;
}

.zone h2 { margin: 0; font: italic 600 19px var(--font-serif); color: #4a3a17 }
.zone small { margin-left: 4px; font: 12px var(--font-sans); color: inherit }

.zone.stuck {
  background: repeating-linear-gradient(-45deg, #b02c2516 0 1px, #b02c2508 1px 9px);
  outline: 1px dashed #b02c2570;
  outline-offset: -1px;
}

.zone.stuck h2 { color: var(--red-ink) }

.invitation {
  position: absolute;
  top: 45%;
  left: 50%;
  width: min(22rem, 85%);
  padding: 1.4rem;
  background: var(--paper);
  box-shadow: 1px 5px 12px -3px #5a431a66;
  translate: -50% -50%;
  rotate: -1deg;
}

@keyframes wash { from { opacity: 0 } }
