#pasted { min-height: 10rem; max-height: 40vh; font: 1rem/1.3 var(--font-serif) }
