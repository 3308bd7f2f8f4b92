@import "stet/look";

@palette { color: #1f6b4f; gray: warm }

/* This sheet has the frame, and what several screens share. Each view's own rules are beside it. */
:root {
  --radius: 10px;
  --font-size: 1rem;
  --font-heading: "Iowan Old Style", Charter, Georgia, "Liberation Serif", serif;
  --paper: light-dark(#f4efe4, #141815);
  --panel: light-dark(#fffdf8, #1e2420);
  --spruce: #14352a;
  --go: #1c5f46;
  --turn: #f2b544;
  --late: #a62f24;
  --storm: #4a4f6e;
}

html, body { background: var(--paper) }

h2 { font-family: var(--font-heading); font-weight: 700 }
h2, h3, p { margin: 0 }

.page { max-width: 74rem; margin-inline: auto; padding: 0 1.25rem 3rem; overflow-wrap: break-word }

.masthead { display: flex; flex-wrap: wrap; align-items: center; gap: .75rem; padding-block: 1rem }
.masthead > svg { width: 2.75rem; height: 2.75rem; padding: .55rem; border-radius: 50%; background: var(--go); color: #fff }
.masthead hgroup { flex: 1; min-width: 0 }
.masthead h1 { font-size: 1.45rem; line-height: 1.1 }
.masthead p { margin: 0; font-size: .875rem; color: var(--muted-foreground) }

[role=tablist] { gap: .15rem; margin: 0; padding: .25rem; border: 1px solid var(--border); border-radius: 2rem; background: var(--panel); box-shadow: none }
[role=tab] { flex: 1; justify-content: center; min-height: 2.4rem; margin: 0; padding-inline: 1.25rem; border: 0; border-radius: 2rem; box-shadow: none; font-weight: 600 }
[role=tab][aria-selected=true] { background: var(--go); color: #fff }
[role=tabpanel] { margin: 0; padding: 0 }

.sides { display: grid; grid-template-columns: minmax(0, 8fr) minmax(0, 5fr); gap: 1.25rem; align-items: start }
.pile { display: grid; grid-template-columns: minmax(0, 1fr); gap: 1.25rem; align-content: start }

.panel {
  display: grid;
  grid-template-columns: minmax(0, 1fr);
  gap: 1rem;
  align-content: start;
  padding: 1.25rem;
  border: 1px solid var(--border);
  border-radius: 16px;
  background: var(--panel);
}
.panel h2 { font-size: 1.4rem }

.panel:focus { outline: none }
.panel > header { display: flex; flex-wrap: wrap; align-items: start; gap: .75rem }
.panel > header hgroup { flex: 1 1 16rem }

.caution { margin-top: 1.5rem; color: var(--muted-foreground); font-size: .875rem; text-align: center }

.not-ready { justify-items: center; padding-block: 4rem; text-align: center }
.not-ready > svg { width: 3rem; height: 3rem; color: var(--primary-text) }

.entry { display: flex; flex: 1; align-items: center; gap: .75rem; min-width: 0; padding-left: .75rem; border-left: 6px solid var(--surface) }
.entry .about { display: grid; flex: 1; grid-template-columns: minmax(0, 1fr) }
.entry-buttons { display: flex; flex: none }
.editor { --field-width: 9.5rem; width: min(36rem, 100%) }
.editor fieldset { --field-width: 7.5rem }
.fields { display: grid; grid-template-columns: repeat(auto-fit, minmax(var(--field-width, 8.5rem), 1fr)); gap: .75rem 1rem; align-items: start }

/* A sheet's buttons are large and at the foot of the screen, where a thumb can reach them. */
dialog.thumb-sheet { padding-inline: max(1rem, 50vw - 16rem) }
.thumb-sheet footer { display: flex; gap: .75rem; order: 1 }
.thumb-sheet footer button { flex: 1; min-height: 3.25rem }
.thumb-sheet [role=alert] { max-height: 30dvh; overflow-y: auto }
:root:has(.thumb-sheet) .toasts { --toasts-inset: 1rem 1rem auto auto }
.thumb-sheet input { min-height: 3.25rem; font-size: 1.25rem }

.pin {
  display: inline-grid;
  flex: none;
  place-items: center;
  width: 1.6rem;
  height: 1.6rem;
  border: 2px solid var(--spruce);
  border-radius: 50%;
  background: #fffdf8;
  color: var(--spruce);
  font-size: .75rem;
  font-weight: 700;
  line-height: 1;
}
.pin.chosen { background: var(--turn) }

@media (max-width: 62rem) {
  .sides { grid-template-columns: minmax(0, 1fr) }
}

@media (max-width: 40rem) {
  [role=tablist] { flex-basis: 100%; order: 1 }
  .page { padding-inline: .75rem }
  .panel { padding: 1rem }
}

[data-surface=paved] { --surface: #8d99a8 }
[data-surface=boardwalk] { --surface: #e9a15b }
[data-surface=dirt] { --surface: #b9653c }
[data-surface=gravel] { --surface: #d8d2bf }
[data-surface=rocky] { --surface: #ab8fd0 }
[data-surface=sand] { --surface: #efd962 }
.swatch { display: inline-block; flex: none; width: 1.25rem; height: .45rem; border-radius: 1rem; background: var(--surface) }

[data-topic=rest] { --topic: #4f9bd1 }
[data-topic=stop] { --topic: var(--turn) }
[data-topic=helpers] { --topic: #b071d6 }
.helpers {
  display: flex;
  gap: .4rem;
  align-items: center;
  width: fit-content;
  margin-top: .3rem;
  padding: .2rem .5rem;
  border-radius: 6px;
  background: color-mix(in srgb, var(--topic) 22%, var(--panel));
  color: var(--foreground);
}
.helpers svg { flex: none }
