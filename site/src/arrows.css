.arrows { position: absolute; inset: 0; max-width: none; overflow: visible; pointer-events: none }

.arrow { color: var(--ink); transition: opacity 0.2s }
.arrow.blocked { color: var(--red-ink) }

.shaft {
  fill: none;
  stroke: currentColor;
  stroke-width: 1.8;
  stroke-linecap: round;
  stroke-dasharray: 100;
  animation: ink 0.35s 0.3s backwards;
}

.head { fill: currentColor; animation: appear 0.15s 0.55s backwards }

.spare .shaft { stroke-dasharray: 1 4; animation-name: appear }

@keyframes ink { from { stroke-dashoffset: 100; opacity: 0 } }
@keyframes appear { from { opacity: 0 } }

/* An unseen, wider stroke makes an arrow easy to click. */
.reach { fill: none; stroke: transparent; stroke-width: 14; pointer-events: stroke; cursor: pointer }
.arrow:hover .shaft, .picked .shaft { stroke-width: 3.2 }

.wet { z-index: 1; color: var(--ink) }
.wet line { stroke: currentColor; stroke-width: 2.2; stroke-linecap: round; stroke-dasharray: 7 6 }
.wet circle { fill: currentColor }

.cut { position: absolute; z-index: 1; translate: -50% -125%; box-shadow: 0 2px 8px #5a431a66 }
