@import "stet/look";

@palette { color: #8fd0ff }

:root {
  --font-heading: "Iowan Old Style", "Palatino Linotype", Palatino, Georgia, serif;
  --radius: 12px;
  --ink: #eef4ff;
  --soft-ink: #b9c8ec;
  --glass: rgb(14 20 58 / 0.78);
  --edge: rgb(190 215 255 / 0.2);
  --ice: #a9e0ff;
  --gold: #ffc35c;
  --hint: #9dffc8;
}

body { margin: 0; background: #0d1840; }
h1, h2, p, ul, dl, dd { margin: 0; padding: 0; }

/* The canvases fill the window. The tree stands in the stage, and the controls go round it. */
main {
  position: fixed;
  inset: 0;
  display: grid;
  grid-template: "header stage" auto "footer stage" 1fr / 300px minmax(0, 1fr);
  color: var(--ink);
  background: none;
  user-select: none;
  -webkit-user-select: none;
}

main > canvas { position: absolute; inset: 0; width: 100%; height: 100%; }
#stage {
  grid-area: stage;
  position: relative;
  touch-action: none;
  cursor: crosshair;
  outline: none;
}

main > header, main > footer {
  position: relative;
  display: flex;
  flex-direction: column;
  gap: 14px;
  padding-inline: 26px 6px;
}

main > header { grid-area: header; padding-top: 26px; }
main > footer { grid-area: footer; padding-block: 14px 26px; justify-content: space-between; }

h1 {
  font-size: 1.2rem;
  font-weight: 400;
  font-style: italic;
  line-height: 1.05;
  color: var(--ice);
}
h1 span { display: block; font-size: 2.5rem; font-style: normal; color: var(--ink); }
h2 { font-family: var(--font-heading); font-size: 1.25rem; font-weight: 400; }

.score, .advice, nav button {
  background: var(--glass);
  border: 1px solid var(--edge);
  border-radius: 14px;
}

/* The score */
.score {
  display: grid;
  gap: 14px;
  padding: 14px 16px;
  font-size: 0.85rem;
  font-variant-numeric: tabular-nums;
}
.score p, .score dt { color: var(--soft-ink); }
.hinted { color: var(--hint); }

.berries { display: grid; gap: 4px; }
.berries ul { display: flex; gap: 5px; list-style: none; }
.berries li { margin: 0; }
.berries button { display: block; min-width: 0; min-height: 0; padding: 0; border-radius: 50%; }
.berries svg { display: block; width: 34px; height: 34px; rotate: -90deg; }
.berries .fruit { fill: #ee2a40; }
.berries .track, .berries .coat { fill: none; stroke: var(--edge); stroke-width: 3; }
.berries .coat { stroke: var(--ice); transition: stroke-dasharray 0.3s; }
.berries .sealed .coat { stroke: white; fill: rgb(169 224 255 / 0.25); }

.strain { --tone: var(--ice); display: grid; gap: 5px; }
.strain.heavy { --tone: var(--gold); }
.strain.critical { --tone: #ff8a6b; }
.strain p { display: flex; justify-content: space-between; gap: 6px; }
.strain b { color: var(--tone); font-weight: 600; }
.bar { height: 5px; border-radius: 3px; background: var(--edge); overflow: hidden; }
.bar div { height: 100%; background: var(--tone); transition: width 0.3s; }

.drops { display: flex; justify-content: space-between; gap: 8px; }
.drops dt { font-size: 0.75rem; }
.drops dd { font-size: 1.1rem; }

/* The advice */
.advice { display: grid; gap: 8px; padding: 12px 16px; font-size: 0.9rem; line-height: 1.4; }
.advice.lost { border-color: #ff8a6b; }
.choices { display: flex; flex-wrap: wrap; gap: 6px; margin-top: 4px; }
.choices button { flex: 1; }

.advice h2 { display: flex; align-items: center; justify-content: space-between; }
.advice.won { border-color: var(--gold); }
.advice.won .primary { background: var(--gold); color: #2a1800; }
.advice.hint { border-color: var(--hint); }
.advice.hint .primary { background: var(--hint); color: #032615; }
.advice progress { width: 100%; }

.stars { display: inline-flex; gap: 0.1em; color: rgb(185 200 236 / 0.5); }
.stars span { display: flex; }
.stars svg { width: 1em; height: 1em; }
.stars .earned svg { color: var(--gold); fill: var(--gold); }

/* The controls */
nav { display: flex; flex-wrap: wrap; gap: 6px; margin-top: auto; }

/* The four moves have the first row, and the other four buttons the second. */
nav button {
  flex: 1 1 20%;
  flex-direction: column;
  gap: 3px;
  height: auto;
  padding: 9px 0 7px;
  font-size: 0.75rem;
  color: var(--ink);
}

nav button:hover:enabled { background: rgb(36 54 112 / 0.85); }
nav button[aria-pressed="true"] { border-color: var(--ice); color: var(--ice); }
nav button:disabled { opacity: 1; color: rgb(185 200 236 / 0.45); }
nav svg { width: 18px; height: 18px; }

/* The dialogs */
dialog { background: #141d48; color: var(--ink); border: 1px solid var(--edge); }
dialog::backdrop { background: rgb(5 9 28 / 0.6); }
.heading { display: flex; align-items: center; justify-content: space-between; }
.heading h2 { font-size: 1.6rem; }

dialog.picker { width: min(760px, 100vw - 24px); max-width: none; }
.trees {
  display: grid;
  grid-template-columns: repeat(auto-fit, minmax(max(130px, 30%), 1fr));
  gap: 14px;
}
.trees button {
  display: grid;
  gap: 2px;
  align-content: start;
  justify-content: stretch;
  padding: 0;
  text-align: start;
}
.trees canvas {
  width: 100%;
  margin-bottom: 5px;
  border-radius: 10px;
  border: 2px solid transparent;
}
.trees button:hover canvas { border-color: var(--soft-ink); }
.trees [aria-current="true"] canvas { border-color: var(--ice); }
.trees small {
  display: flex;
  flex-wrap: wrap;
  align-items: center;
  gap: 0 6px;
  color: var(--soft-ink);
}
.trees .progress { color: var(--ice); }

dialog.help { width: min(620px, 100vw - 24px); max-width: none; }
.help ul { display: grid; gap: 9px; list-style: none; color: var(--soft-ink); }
.help li { margin: 0; }
.help b { color: var(--ink); }
.help .shortcuts {
  display: block;
  columns: 2 210px;
  column-gap: 32px;
  margin-top: 18px;
  font-size: 0.85rem;
}
.help .shortcuts * { border-color: var(--edge); }
.help kbd { color: var(--ice); }
@media (hover: none) { .help .shortcuts { display: none; } }

/* A low window has a tighter panel. The sizes in em make a window low or narrow sooner for larger
   text. */
@media (max-height: 700px), (max-height: 43.75em) {
  main > header, main > footer { gap: 8px; padding-left: 14px; }
  main > header { padding-top: 12px; }
  main > footer { padding-block: 8px 12px; }
  h1 span { display: inline; font-size: 1.6rem; }
  .score { gap: 8px; padding: 10px 14px; }
  .title, .berries { display: flex; align-items: center; justify-content: space-between; gap: 6px; }
  .berries ul { gap: 2px; }
  .berries svg { width: 25px; height: 25px; }
  .advice { gap: 4px; padding: 9px 14px; }
  nav { display: grid; grid-template-columns: repeat(8, auto); gap: 2px; }
  nav button { font-size: 0.64rem; border-radius: 10px; }
}

/* A phone on its side has no room for the title, and what's left may have to scroll. */
@media (max-height: 470px), (max-height: 29.375em) {
  h1 { position: absolute; clip-path: inset(50%); }
  h2 { font-size: 1.05rem; }
  main { grid-template-rows: auto minmax(0, 1fr); }
  main > footer { overflow-y: auto; }
  .score, .advice { gap: 3px; padding-block: 6px; font-size: 0.78rem; }
  .drops div { display: flex; align-items: baseline; gap: 4px; }
  .drops dd { font-size: 0.8rem; }
  .drops dt { font-size: 0.68rem; }
}

/* An upright window has the score above the tree, and the controls below. The footer keeps one
   height, so that the tree doesn't jump when the advice changes. */
@media (max-aspect-ratio: 1/1) {
  main { grid-template: "header" auto "stage" minmax(0, 1fr) "footer" 158px / 100%; }
  main > header, main > footer { gap: 8px; padding: 10px; }
  main > footer { justify-content: end; padding-top: 0; }
  h1 { text-align: center; }
  h1 span { display: inline; font-size: 1.6rem; }

  .score {
    grid-template-columns: 1fr 1.3fr;
    gap: 8px 16px;
    padding: 9px 12px;
    font-size: 0.75rem;
    align-items: center;
  }
  .title, .berries { display: grid; justify-content: stretch; gap: 0; }
  .berries { justify-items: end; }
  .berries ul { gap: 2px; }
  .berries svg { width: 24px; height: 24px; }
  .strain .unit { display: none; }
  .drops { gap: 8px; }
  .drops dt { font-size: 0.68rem; white-space: nowrap; }
  .drops dd { font-size: 0.9rem; }

  .advice { flex: 1; align-content: center; gap: 2px 10px; padding: 8px 12px; font-size: 0.85rem; }
  .advice:not(.playing) { grid-template: "heading choices" "words choices" / 1fr auto; }
  .advice.hint { grid-template: "words choices" / 1fr auto; align-items: center; }
  .advice h2 { justify-content: start; gap: 10px; }
  .choices { grid-area: choices; align-self: center; margin: 0; }
  nav { display: grid; grid-template-columns: repeat(8, 1fr); gap: 4px; margin: 0; }
  nav button { font-size: 0.68rem; }
}

/* Nothing in a phone's score wraps, since each line more would shrink the tree and crowd its tags. */
@media (max-aspect-ratio: 1/1) and ((max-width: 480px) or (max-width: 30em)) {
  .score {
    grid-template: "title title berries" "strain drops drops" / 1fr auto auto;
    column-gap: 10px;
    white-space: nowrap;
  }
  /* A hinted night's line may run on under a long row of berries, where there's room. */
  .title { grid-area: title; grid-template-columns: minmax(0, 1fr); }
  .title p { white-space: nowrap; }
  .title h2 { font-size: 1.05rem; }
  .berries { grid-area: berries; }
  .berries svg { width: 20px; height: 20px; }
  .strain { grid-area: strain; gap: 3px; }
  .strain p { flex-direction: column; gap: 0; height: 2.4em; line-height: 1.2; }
  .drops { grid-area: drops; }

  /* The buttons keep to one row too, so each is as wide as its name needs. */
  nav { grid-template-columns: repeat(8, auto); gap: 2px; }
}

/* This holds when the browser's font is over 16 px. The score and the controls may then need more
   room than there is, so each scrolls in a share of the window, and the tree has the rest. */
@media (width > calc(100vw + 16.5px - 1em)) {
  main {
    grid-template-columns: clamp(300px, 53vw, 18.75rem) minmax(0, 1fr);
    grid-template-rows: minmax(0, auto) minmax(50%, 1fr);
  }
  main > header, main > footer { overflow-y: auto; scrollbar-width: thin; scroll-padding: 8px; }
  .title, .berries, .strain p, .drops, .advice h2 { flex-wrap: wrap; row-gap: 0; }
  .trees { grid-template-columns: repeat(auto-fit, minmax(max(8rem, 30%), 1fr)); }
  .help .shortcuts { column-width: 13rem; }

  @media (max-aspect-ratio: 1/1) {
    main {
      grid-template-columns: 100%;
      grid-template-rows: min(28%, 10.5rem) minmax(0, 1fr) min(29%, 11rem);
    }
    main > footer { justify-content: start; }
  }

  /* There's no room for eight names side by side. */
  @media (min-aspect-ratio: 1/1) and (max-width: 36em), (max-width: 21em) {
    nav { grid-template-columns: repeat(4, auto); }
  }

  /* Nor is there for the title, two columns in the score, or a button beside the advice. */
  @media (max-aspect-ratio: 1/1) and (max-width: 21em) {
    h1 { position: absolute; clip-path: inset(50%); }
    .score { grid-template: "title" "berries" "strain" "drops" / 100%; gap: 4px; }
    .title p { white-space: normal; }
    .berries { display: flex; justify-content: space-between; }
    .strain p { flex-direction: row; height: auto; }
    .advice:not(.playing), .advice.hint { grid-template: none; }
    .choices { grid-area: auto; }
  }
}

@media (prefers-reduced-motion: reduce) {
  .bar div, .berries .coat { transition: none; }
}
