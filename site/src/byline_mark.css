.mark {
  display: block;
  flex: none;
  width: 2.25rem;
  height: 4rem;
  padding: 4px 3px 3px 5px;
  border-radius: 3px 3px 0 0;
  background: #2c2836;
  print-color-adjust: exact;
}

.panes { position: relative; display: block; height: 100%; overflow: hidden; background: #575068 }

.glow {
  position: absolute;
  bottom: calc(100% * var(--bottom) / var(--rows));
  left: calc(100% * var(--left) / var(--columns));
  width: calc(100% * var(--width) / var(--columns));
  height: calc(100% * var(--height) / var(--rows));
  background: #ffd27d;
}

/* The walls between the windows. */
.panes::after {
  content: "";
  position: absolute;
  inset: 0;
  background:
    linear-gradient(transparent 72%, #2c2836 0) 0 0 / 100% calc(100% / var(--rows)),
    linear-gradient(to left, #2c2836 2px, transparent 0) 0 0 / calc(100% / var(--columns)) 100%;
}
