@import "stet/look";

@palette { color: #e9b558 }

/* The page is always dark, since that's where a white fin shows best. */
:root:has(.dark) {
  --background: #0e1a18;
  --card: #152523;
  --popover: #152523;
  --foreground: #f3ecdc;
  --muted-foreground: #b0bdb2;
  --muted: #1a2d2a;
  --secondary: #263f3a;
  --accent: #2e4b45;
  --border: #29403b;
  --water: #173b3b;
  --gold: #f2c464;
  --sky: #8fd0f0;
  --coral: #ff8f6b;
  --font-heading: "Iowan Old Style", "Palatino Linotype", Palatino, Georgia, "Liberation Serif", serif;
  --font-size: 14px;
  --radius: 10px;
}

h1, h2, h3 { margin: 0; font-family: var(--font-heading); font-weight: 400; letter-spacing: 0 }
h2 { font-size: 1.3rem }
p, dl, dd, figure { margin: 0 }
small, dt { color: var(--muted-foreground) }

.page { max-width: 110rem; margin: 0 auto; padding: 0 20px 16px }

.masthead { display: flex; flex-wrap: wrap; align-items: center; gap: 4px 16px; padding: 10px 0 }
.masthead select { width: auto }
.masthead h1 { margin-right: auto; font-size: 1.8rem }
.masthead em { color: var(--gold) }

.page > .alert { margin-bottom: 10px }

.calendar { display: flex; align-items: center; gap: 5px }
.calendar span { margin-right: 6px }
.calendar i { width: 8px; height: 8px; border-radius: 50%; background: var(--border) }
.calendar .past { background: #9a7636 }
.calendar .now { background: var(--gold); box-shadow: 0 0 0 3px #f2c46440 }

/* Each screen has a pond, with its fish listed below it and a panel beside them both. */
.screen { display: grid; grid-template: auto 1fr / minmax(0, 1fr) 340px; gap: 10px 22px }
.screen > aside { display: flex; flex-direction: column; gap: 16px; grid-area: 1 / 2 / 3 }
.screen > aside section { display: grid; gap: 7px }

/* The pond takes what forty cards leave of the window, and those grow with its width. */
.pond {
  display: block;
  width: 100%;
  height: clamp(340px, 100dvh - 152px - min(16vw, 282px), 44vw);
  border-radius: 16px;
}

.over-fish { cursor: pointer }
.portrait { display: block; width: 100%; height: auto }

.facts div { display: flex; align-items: baseline; justify-content: space-between; gap: 16px; padding: 4px 0; border-bottom: 1px solid var(--border) }
.facts dd { text-align: right }

.news {
  display: grid;
  align-content: center;
  min-height: 4.4rem;
  padding-left: 12px;
  border-left: 2px solid var(--gold);
  font: italic 1.02rem / 1.35 var(--font-heading);
}

@media (max-width: 900px) {
  .page { padding-inline: 12px }
  .masthead h1 { width: 100%; font-size: 1.6rem }
  .screen { display: flex; flex-direction: column; gap: 14px }
  .screen > aside { display: contents }
  .waterside { order: -2 }
  .news, .verdict, .outcomes { order: -1 }
  .masthead { gap: 6px 8px }
  .calendar { margin-right: auto }
  .masthead:has(select) .calendar i { display: none }
  .pond { height: clamp(240px, 38svh, 440px) }
}

/* On a phone, the pond stays in sight while the cards and the chores scroll beneath it. */
@media (max-width: 900px) and (min-height: 600px) {
  html { scroll-padding-top: 42svh }
  .waterside { position: sticky; top: 0; z-index: 2; background: var(--background); box-shadow: 0 4px 0 4px var(--background) }
}
