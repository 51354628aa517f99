.slip {
  position: absolute;
  inset: 0 auto auto 0;
  transition: translate 0.45s cubic-bezier(0.3, 0, 0.2, 1), opacity 0.2s;
}

.paper {
  display: flex;
  flex-direction: column;
  align-items: stretch;
  justify-content: start;
  gap: 4px;
  width: 100%;
  height: 100%;
  padding: 7px 10px;
  border-radius: 1px 2px 9px 2px / 1px 2px 3px 2px;
  background: var(--paper);
  box-shadow: 0 0 0 1px #5a431a1c, 0 1px 1px #5a431a30, 1px 5px 8px -3px #5a431a55;
  text-align: start;
  white-space: normal;
  cursor: pointer;
  transition: box-shadow 0.15s, background-color 0.2s;
}

.paper[aria-pressed="true"] { box-shadow: 0 0 0 2.5px var(--ink), 2px 9px 14px -3px #5a431a88 }

.title { display: flex; align-items: baseline; gap: 6px; border-bottom: 1px solid #e6bdb0; line-height: 19px }
.title b { font: 700 14px var(--font-serif); color: var(--ink) }
.title strong { overflow: hidden; font-size: 13px; letter-spacing: 0.07em; text-overflow: ellipsis; white-space: nowrap }
.title .long { font-size: 11px; letter-spacing: 0 }

/* The answer goes below its places if they leave it no room, and the clue is cut short instead. */
.several { flex-wrap: wrap; row-gap: 0 }
.several b { line-height: inherit }
.crowded b { font-size: 10px; line-height: 10px }

/* The clue ends above the "holds up" tag. An answer below its places closes up to leave it two lines. */
.paper:has(.several) { padding-bottom: 11px }
.several strong { margin-top: -4px }

.stuck .title b { color: var(--red-ink) }

.clue {
  display: -webkit-box;
  overflow: hidden;
  overflow-wrap: anywhere;
  -webkit-box-orient: vertical;
  -webkit-line-clamp: 3;
  font: 14px/16px var(--font-serif);
}

.stamps { position: absolute; top: -8px; right: 6px; display: flex; gap: 4px; pointer-events: none }
.stamp.red { color: var(--red-ink) }

.stamp {
  padding: 1px 5px;
  border: 1.5px solid;
  border-radius: 3px;
  background: var(--paper);
  color: #2c6b45;
  font: 700 10px/13px var(--font-sans);
  letter-spacing: 0.08em;
  text-transform: uppercase;
  rotate: 4deg;
}

.aimed .paper { box-shadow: 0 0 0 2px var(--ink), 0 0 0 7px #27407a33 }

.nib {
  position: absolute;
  right: -9px;
  bottom: -9px;
  display: grid;
  place-content: center;
  width: 26px;
  height: 26px;
  min-height: 0;
  border-radius: 50%;
  background: var(--ink);
  color: white;
  opacity: 0;
  cursor: crosshair;
  touch-action: none;
  transition: opacity 0.15s;
}

.slip:is(:hover, :focus-within, :has([aria-pressed="true"])) .nib { opacity: 1 }

.hangs .paper { background: var(--blue-paper) }

.weight {
  position: absolute;
  bottom: -6px;
  left: 9px;
  padding: 0 7px;
  border-radius: 8px;
  background: var(--blue-paper);
  box-shadow: 0 0 0 1px #27407a55;
  color: var(--ink);
  font: 600 11px/16px var(--font-sans);
  pointer-events: none;
}
