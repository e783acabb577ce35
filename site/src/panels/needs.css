.columns { --gap: 1rem; --column-width: 22rem; align-items: stretch }
.recommendation p:not(.muted) { font-size: 1.05rem }

.doubts { display: flex; flex-wrap: wrap; gap: 0.4rem; margin: 0; padding: 0; list-style: none }
.doubts li { margin: 0; padding: 0.25rem 0.7rem; border-radius: var(--radius); background: var(--fill); color: var(--on-fill); font-weight: 600; overflow-wrap: anywhere }

.legs { display: flex; gap: 3px; overflow: hidden; border-radius: var(--radius) }
.leg { flex-basis: 0; padding: 0.4rem 0.7rem; background: var(--fill); color: var(--on-fill); white-space: nowrap }

small { display: block; font-weight: 400 }

.needed { display: inline-flex; align-items: center; gap: 4px }
.needed b { min-width: 1.5ch; font-size: 1.15rem }

/* A small cart is a box on two wheels. */
.needed i {
  --wheel: radial-gradient(closest-side, var(--ring) 85%, transparent);
  width: 22px;
  height: 19px;
  border-radius: 3px 3px 0 0;
  background:
    linear-gradient(var(--ring) 0 0) top / 100% 13px no-repeat,
    var(--wheel) 3px 100% / 5px 5px no-repeat,
    var(--wheel) 14px 100% / 5px 5px no-repeat;
}
