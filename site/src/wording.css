.mention { color: var(--ink); font-weight: 700 }
.unbroken { white-space: nowrap }

.gap {
  display: inline-block;
  padding: 0 0.35em;
  border: 1px dashed;
  border-radius: 2px;
  background: #fbe6e0;
  color: var(--red-ink);
  font: 0.75em var(--font-sans);
}
