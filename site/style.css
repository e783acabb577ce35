@import "stet/look";

@palette { color: #17786f; gray: warm }

:root {
  --font-heading: "Iowan Old Style", Charter, Georgia, serif;
  --radius: 10px;
  --paper: light-dark(#f6f3ec, #151413);
  --sheets: light-dark(#3f57b5, #9fb0f7);
  --towels: light-dark(#a63c79, #ef9ccb);
}

html, body { background: var(--paper) }

/* Anything that belongs to a stage, an urgency or an item takes its colors from these. */
[data-stage="store"] { --fill: #17786f; --wash: light-dark(#d9ece7, #17302d); --on-fill: white }
[data-stage="ward"] { --fill: #6f6a8e; --wash: light-dark(#fffefb, #242220); --on-fill: white }
[data-stage="pickup"] { --fill: #87603a; --wash: light-dark(#ebdfcd, #33281c); --on-fill: white }
[data-stage="washing"] { --fill: #3a6db3; --wash: light-dark(#dbe7f6, #1b283b); --on-fill: white }
[data-stage="repair"] { --fill: #6b6660; --wash: light-dark(#e8e5e0, #2a2826); --on-fill: white }

[data-urgency="stocked"] { --fill: light-dark(#dce6d2, #2b3827); --on-fill: light-dark(#2c4a22, #c5e0b8); --mark: #6b9e58 }
[data-urgency="soon"] { --fill: light-dark(#f6df9f, #4d3d12); --on-fill: light-dark(#5c4200, #f6df9f); --mark: #dba32a }
[data-urgency="urgent"] { --fill: light-dark(#f5b9a3, #66291a); --on-fill: light-dark(#701d08, #ffd0c0); --mark: #d9552f }
[data-urgency="out"] { --fill: #b62d1c; --on-fill: white; --mark: #b62d1c }

[data-item="sheets"] { --item: var(--sheets) }
[data-item="towels"] { --item: var(--towels) }
b[data-item] { color: var(--item) }

.panel {
  --background: var(--card);
  padding: 1rem 1.25rem;
  border: 1px solid var(--border);
  border-radius: 14px;
  background: var(--card);
  display: grid;
  gap: 0.75rem;
  align-content: start;
  grid-template-columns: minmax(0, 1fr);
}

.panel > header { display: flex; flex-wrap: wrap; gap: 0.5rem; align-items: center; justify-content: space-between }
h1, h2, h3, p { margin-block: 0 }
.panel h2, dialog h2 { font: 700 1.2rem / 1.3 var(--font-heading); overflow-wrap: anywhere }

.panel h2.headline { font-size: 1.7rem }

.figures { display: grid; grid-template-columns: repeat(auto-fit, minmax(8.5rem, 1fr)); gap: 0.75rem; margin: 0 }
.figures > div { padding: 0.7rem 1rem; border: 1px solid var(--border); border-radius: 14px; background: var(--card) }
.figures dt { color: var(--item, var(--muted-foreground)); font-weight: 600 }
.figures dd { margin: 0; font: 700 1.8rem / 1.25 var(--font-heading); font-variant-numeric: lining-nums }
