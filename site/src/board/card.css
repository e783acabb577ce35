/* An em is a fifth of a cell, so a card of 4em by 3em, with its wheels, has the cell's diagonal. */
.cart {
  position: absolute;
  top: 50%;
  left: 50%;
  display: flex;
  align-items: center;
  gap: 0.1em;
  width: 4em;
  height: 2.6em;
  min-width: 0;
  min-height: 0;
  margin: -1.45em 0 0 -2em;
  padding: 0.15em;
  border: 0.1em solid var(--fill);
  border-radius: 0.5em;
  background: var(--popover);
  box-shadow: 0 0.1em 0.3em #0002;
  font-size: calc(var(--cell) / 5.2);
  font-variant-numeric: tabular-nums;
  line-height: 1;
  transform: rotate(var(--angle)) translateY(calc(-1 * var(--distance))) rotate(calc(-1 * var(--angle)));
  translate: var(--pull-x) var(--pull-y);
  transition: transform 0.7s ease-in-out, border-color 0.7s, translate 0.25s;
  cursor: grab;
  touch-action: none;
}

.cart:hover { box-shadow: 0 0.2em 0.7em #0004 }
.cart.held { z-index: 1; box-shadow: 0 0.6em 1.4em #0005; transition: none; animation: none }

.cart::before, .cart::after {
  content: "";
  position: absolute;
  top: calc(100% + 0.02em);
  width: 0.46em;
  height: 0.46em;
  border-radius: 50%;
  background: var(--fill);
}

.cart::before { left: 0.5em }
.cart::after { right: 0.5em }

/* Stripes mark a soiled cart for someone who can't tell the colors apart. */
.cart[data-stage="pickup"] {
  background: repeating-linear-gradient(135deg, var(--popover) 0 0.3em, var(--wash) 0.3em 0.6em);
}

.suggested b { color: white }
.suggested { background: var(--fill); animation: beckon 2s ease-out infinite }

@keyframes beckon {
  from { box-shadow: 0 0 0 0 #17786f99 }
  to { box-shadow: 0 0 0 0.9em #17786f00 }
}

b { flex: 1; font-size: 1.35em; font-weight: 700; text-align: center }

.load { display: grid; gap: 0.14em; min-width: 2em; font-size: 0.8em; font-weight: 600; text-align: center }

.load span {
  padding: 0.1em;
  border-radius: 0.6em 0.25em 0.25em 0.6em;
  background: color-mix(in srgb, var(--item) 15%, var(--popover));
  color: var(--item);
}

.number-only .load { display: none }
.number-only b { font-size: 1.8em }

@container (max-width: 30rem) {
  .load { display: none }
  b { font-size: 1.8em }
}

@media (prefers-reduced-motion: reduce) {
  .cart { transition: none; animation: none }
}
