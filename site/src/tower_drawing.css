/* It's dusk in the drawing, whether the page is light or dark. */
.tower {
  padding: 2.25rem 1rem 0;
  overflow-x: auto;
  border-radius: var(--radius);
  border-bottom: 6px solid #1b1a26;
  background: linear-gradient(#27304f, #5a4a6b 70%, #b9715a);
}

.facade {
  position: relative;
  display: grid;
  grid-template-columns: auto repeat(var(--stairwells), auto);
  gap: 5px 14px;
  align-items: center;
  width: max-content;
  margin-inline: auto;
  padding: 14px 16px 0 8px;
  border-top: 6px solid #1b1a26;
  background: #2c2836;
  color: #c9c2d6;
  font-size: 0.7rem;
  font-variant-numeric: tabular-nums;
}

/* The lift's motor room, on the roof. */
.facade::before {
  content: "";
  position: absolute;
  inset: -20px 18% auto auto;
  width: 22%;
  height: 14px;
  background: #1b1a26;
}

.floor-number { min-width: 1.1rem; line-height: 1; text-align: end }
.landing { display: flex; gap: 4px; justify-content: center }

.window {
  min-width: 2.4rem;
  padding: 0.3rem 0.25rem;
  border-radius: 2px;
  background: #1b1a26;
  color: #a59eb5;
  line-height: 1;
  text-align: center;
  white-space: nowrap;
}

.window.joined { background: #575068 }
.window.lit { background: #ffd27d; color: #3d2a05; box-shadow: 0 0 8px #ffc45c66 }

.door {
  justify-self: center;
  min-width: 1.7rem;
  margin-top: 6px;
  padding: 0.45rem 0.4rem 0.3rem;
  border-radius: 0.8rem 0.8rem 0 0;
  background: #a8482c;
  color: white;
  font-weight: 600;
  text-align: center;
}

.small { padding-top: 1.75rem }
.small .facade { gap: 2px 10px; padding-top: 10px; font-size: 0.6rem }
.small .window { position: relative; min-width: 1.1rem; height: 0.6rem; padding: 0 }
.small .door { padding-top: 0.2rem; padding-bottom: 0.1rem }
