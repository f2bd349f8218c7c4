@import "stet/look";
@palette { color: #d9a94e; gray: cool }

:root { --font-heading: "Iowan Old Style", Palatino, "Palatino Linotype", Georgia, serif; --font-size: 14px }
html, body { margin: 0; height: 100%; overflow: hidden; background: #0e1a1e }

/* picture/stage.stet has the same three colors. */
.habit-trust { --habit: #ff5f56 }
.habit-compare { --habit: #35e0cf }
.habit-follow { --habit: #ffcf3f }

main {
  --gold: #e6c27a; --paper: #fff6e0; --faint: #b4c2c4; --panel: #0d141fe0;
  --panel-em: clamp(10px, min(100vw / 104, (100dvh - 66px) / 60), 18px); --panel-width: calc(20.5 * var(--panel-em));
  position: fixed; inset: 0; display: grid; grid-template: minmax(0, 1fr) auto / minmax(0, 1fr);
  color: var(--paper); font-variant-numeric: tabular-nums;
}

.palace { position: relative; overflow: hidden; container-type: size }
.palace canvas { position: absolute; inset: 0; width: 100%; height: 100%; touch-action: none }
.palace .alert { position: absolute; top: 50%; left: 50%; translate: -50% -50% }

/* For someone who's using the keyboard. */
.palace canvas:focus-visible { outline: 2px solid var(--gold); outline-offset: -2px }
.keyboard-aids { display: none; position: absolute; inset: 0; pointer-events: none }
.palace canvas:focus-visible ~ .keyboard-aids { display: block }
.keyboard-aids p { position: absolute; left: 3px; bottom: 3px; margin: 0; padding: 0 0.6em; border-radius: 4px; font-size: 12px; line-height: 1.25; background: var(--panel) }
.cross {
  position: absolute; width: 22px; height: 22px; translate: -50% -50%; filter: drop-shadow(0 0 1.5px #000) drop-shadow(0 0 1px #000);
  background: linear-gradient(#fff 0 0) center / 100% 2px no-repeat, linear-gradient(#fff 0 0) center / 2px 100% no-repeat;
}

/* The words over the picture. */
.labels { position: absolute; inset: 0; pointer-events: none; user-select: none }
.labels p {
  position: absolute; margin: 0; padding: 0.1em 0.6em; border-radius: 4px; white-space: nowrap;
  line-height: 1.2; text-align: center; background: var(--panel);
}
.labels b { font-family: var(--font-heading) }
.label-wing { translate: -50% -50% }
.label-wing b { color: var(--gold); letter-spacing: 0.05em }
.label-sign { translate: -50% -100% }
.label-sign span { display: block; font-size: 0.88em; color: #c5d0ff }

/* The notice hangs over the north of the court, where there are no desks or nameplates. */
.notice {
  --tile: min(100cqw / 104, 100cqh / 60);
  position: absolute; top: calc(50% - 10.5 * var(--tile)); left: 50%; translate: -50%; box-sizing: border-box;
  width: calc(60 * var(--tile)); margin: 0; padding: 0.4em 0.7em; border: 1px solid var(--gold); border-radius: 0.6em;
  font-size: clamp(10px, 1.3 * var(--tile), 22px); line-height: 1.3; text-align: center; background: var(--panel);
  pointer-events: none; user-select: none;
}
.notice b { color: var(--gold) }

/* A tall picture has room for it above the palace. */
@container (aspect-ratio <= 1) {
  .notice { top: 0.6em; width: 94%; font-size: clamp(12px, 1.5 * var(--tile), 22px) }
}

/* The title and the ledger stand in the two northern gardens, and grow with the palace. However the
   palace is fitted, a garden has the top 31% of the picture, and from 960px it's wide enough. */
.title, .ledger {
  position: absolute; grid-area: 1 / 1 / 2 / 2; top: 0.8em; box-sizing: border-box; width: var(--panel-width);
  max-height: calc(31% - 0.8em); overflow: hidden; padding: 0.8em 1.1em;
  border-radius: 0.8em; background: var(--panel); line-height: 1.35; pointer-events: none; font-size: var(--panel-em);
}
.title { left: 0.8em }
.ledger { right: 0.8em; display: grid; grid-template-rows: auto minmax(0, 1fr); gap: 0.6em }
.ledger section { display: flex; flex-direction: column; min-height: 0 }
h1 { margin: 0; font-size: 2em; line-height: 1.05; color: var(--gold) }
.title p { margin: 0.7em 0 0 }
.story { min-height: 5.4em; color: #d5ddff }
.ledger h2 { display: flex; justify-content: space-between; margin: 0 0 0.2em; font-size: 1.05em; color: var(--gold) }
.ledger small { font: 0.85em var(--font-sans); color: var(--faint); align-self: center }

.sum { display: flex; justify-content: space-between; color: var(--faint) }
.sum span { font-size: 0.9em; text-align: center }
.sum b { display: block; font-size: 1.2em; color: var(--paper) }

.waits { margin: 0; padding: 0; list-style: none }
.waits li { display: grid; grid-template-columns: 5.8em 1fr 3em; align-items: center; margin: 0; color: var(--habit) }
.waits b { text-align: right; color: var(--paper) }
.bar { height: 0.5em; border-radius: 1em; background: #ffffff18 }
.bar span { display: block; height: 100%; border-radius: 1em; background: var(--habit) }

.tides { display: block; width: 100%; min-height: 0; overflow: visible }
.tides text { font-size: 9px; fill: var(--faint) }
.tides path { fill: #6a5fb0d8; stroke: #d6d0ff; stroke-width: 0.6; stroke-linejoin: round }

/* Toasts lie over whichever panel is in the top right corner, and so never over the palace. */
.toasts { --toasts-inset: 0 calc(0.8 * var(--panel-em)) auto auto; width: var(--panel-width) }
.toast { margin-top: 4px; padding: 0.3em 0.2em 0.3em 0.7em; font-size: calc(1.1 * var(--panel-em)); line-height: 1.2 }

/* The bar along the bottom. */
.toolbar {
  display: flex; flex-wrap: wrap; justify-content: center; align-items: center; gap: 2px 14px;
  padding: 5px 10px 7px; border-top: 1px solid #e6c27a50; background: #0d141f;
}
.hint { flex: 100%; margin: 0; font-size: 13px; text-align: center; color: var(--faint) }
.tools { display: flex; gap: 3px }
.tools button { color: var(--habit, var(--paper)) }
.tools button[aria-pressed=true] { background: var(--habit, var(--gold)); color: #120d1c }
.palace canvas { cursor: crosshair }
.palace .tool-look { cursor: grab }
.hint button { margin-left: 0.7em; font-size: inherit; color: var(--habit) }
.sliders { display: flex; gap: 16px }
.sliders label { width: 100px; gap: 0; font-size: 11px; font-weight: normal; line-height: 1.1; color: var(--faint) }
.sliders span { display: flex; justify-content: space-between; white-space: nowrap }
.sliders b { color: var(--paper) }
.sliders input { width: 100%; height: 18px; min-height: 0; margin: 0 }

.run { position: relative; display: flex; align-items: center }
.run button { width: 6.6em; padding-inline: 0 }
.run progress { position: absolute; inset: auto 4px 2px; width: auto; height: 3px; pointer-events: none }

/* The table of trials. Only its rows scroll, and its buttons are at the bottom, clear of the toasts. */
.trials {
  display: flex; flex-direction: column; gap: 8px; box-sizing: border-box; width: min(100vw - 12px, 76rem);
  max-width: none; max-height: calc(100dvh - 12px); padding: clamp(10px, 3vmin, 22px);
}
.trials > * { margin: 0 }
.trials header { display: flex; align-items: baseline; gap: 12px; color: var(--faint) }
.trials h2 { margin: 0; color: var(--gold); outline: none }
.trials footer { display: flex; justify-content: end; gap: 8px }
.trial-rows { min-height: 0; padding-bottom: 2px; overflow: auto }
.trial-rows :is(th, td) { padding: 3px 7px; font-size: 14px }
.trial-rows th, .trial-rows th span { white-space: normal }
.trial-rows td:first-child { white-space: normal }
.trial-rows td > b { white-space: nowrap }
.trial-rows [data-label="In all"] { font-weight: bold; color: var(--gold) }
.row-buttons { display: flex; flex-direction: column; gap: 2px }
.sketch { display: block; width: 104px; max-width: none; height: 60px }
.sketch-floor { fill: #33434d }
.sketch-carpets { fill: #8f82e0 }
.sketch-signs { stroke: var(--paper); stroke-width: 5; stroke-linecap: round }
.gates { margin: 0; padding: 0; list-style: none; font-size: 12px; line-height: 1.3; color: var(--faint) }
.gates li { margin: 0 }
.gates b { color: var(--habit) }

/* Where the columns don't fit, each row is a card, with its figures in fives. */
@media (width < 1140px) {
  .trial-rows :is(table, tbody) { display: block; width: auto; min-width: 0 }
  .trial-rows thead { position: absolute; overflow: hidden; clip-path: inset(50%); width: 1px; height: 1px }
  .trial-rows tbody tr { display: grid; grid-template-columns: repeat(5, 1fr); align-items: center; padding: 6px 0; border-top: 1px solid #ffffff20 }
  .trial-rows td { display: block; height: auto; padding: 2px; border: 0; text-align: left }
  .trial-rows .numeric::before { content: attr(data-label); display: block; font-size: 11px; font-weight: normal; color: var(--faint) }
  .trial-rows td:nth-child(2) { grid-column: span 2 }
  .trial-rows td:last-child { grid-area: 1 / 5 }
}

@media (width < 560px) {
  .trial-rows td { font-size: 13px }
  .trial-rows .numeric::before { font-size: 10px }
  .trial-rows td:first-child { grid-column: span 2 }
  .trial-rows td:nth-child(3) { grid-column: span 3 }
  .trial-rows td:last-child { grid-area: 1 / 3 / 2 / 6 }
  .row-buttons { flex-direction: row; justify-content: end }
}

.about { max-width: 34rem }
.about h2 { color: var(--gold); outline: none }
.about b { color: var(--habit) }
.about .shortcuts { display: block; columns: 3 8rem }

/* In a tall or a small window the gardens have no room for words, so those stand outside the picture. */
@media (aspect-ratio <= 1), (width < 960px), (height < 600px) {
  .title, .ledger { position: static; grid-area: auto; max-height: none; border-radius: 0; background: #0d141f }
}

/* A tall window has them above and below it. */
@media (aspect-ratio <= 1) {
  main { --panel-em: clamp(12px, 2vw, 16px); --panel-width: calc(100vw - 1.6 * var(--panel-em)); grid-template: auto minmax(0, 1fr) auto auto / minmax(0, 1fr) }
  .title, .ledger { width: auto }
  .title { order: -1 }
  .ledger { grid-template: auto / 1fr 1fr; gap: 1.2em }
  .ledger small { display: none }
  h1 { font-size: 1.8em }
  .story { min-height: 2.7em }
  .tides { max-height: 9em }
}

/* A small, wide one has them down its side. */
@media (aspect-ratio > 1) and ((width < 960px) or (height < 600px)) {
  main {
    --panel-em: clamp(9px, min(1.3vw, 2.5dvh), 13px); --panel-width: calc(19 * var(--panel-em));
    grid-template: auto minmax(0, 1fr) auto / minmax(0, 1fr) auto;
  }
  .palace { grid-row: 1 / 3 }
  .title, .ledger { padding: 0.5em 0.8em }
  .toolbar { grid-column: 1 / 3 }
  .toasts { --toasts-inset: 0 0 auto auto }
  h1 { font-size: 1.5em }
}

/* A garden is tightest here, and more so if a touch screen's larger buttons take two rows. */
@media (aspect-ratio > 1) and (height < 660px) {
  h1 { font-size: 1.5em }
}

@media (max-width: 1199px) {
  .toolbar { column-gap: 12px }
  .tools > button:not(.icon) { padding-inline: 7px }
  .sliders label { width: 84px }
}

@media (max-width: 1079px) {
  .tools > button:not(.icon) { flex-direction: column; gap: 1px; height: auto; padding: 1px 9px; font-size: 11px }
  .tools .run button { font-size: 11px }
}

@media (max-width: 700px) {
  .story { min-height: 4.1em }
  .toolbar { gap: 4px 8px; padding-inline: 4px }
  .hint { min-height: 2.8em; font-size: 12px; line-height: 1.4 }
  .tools { gap: 0 }
  .tools > button:not(.icon) { padding-block: 4px }
  .sliders { gap: 8px }
  .sliders label { width: 80px }
}

/* A phone on its side. */
@media (max-height: 480px) and (min-aspect-ratio: 1/1) {
  .story { min-height: 5.4em }
  .toolbar { gap: 0 6px; padding: 2px }
  .hint { min-height: 0; font-size: 12px }
  .tools { gap: 0 }
  .tools > button:not(.icon) { flex-direction: column; gap: 1px; height: auto; padding: 3px clamp(5px, 1.2vw - 2px, 12px); font-size: 11px }
  .sliders { gap: 8px }
  .sliders label { width: clamp(80px, 10vw, 110px) }
}
