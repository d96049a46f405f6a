@import "stet/look";

@palette { color: #e2b857; gray: warm }

:root {
  --night: #0b1f1e;
  --panel: #112c2a;
  --wall: #17423d;
  --brass: #e2b857;
  --old-brass: #8f7130;
  --cream: #f6eedb;
  --faded: #b4c4b9;
  --ink: #22201c;
  --alarm: #e5402f;
  --right: #8fe0a6;
  --wrong: #ffa79b;
  --backdrop: radial-gradient(120% 90% at 35% 30%, #12302d, var(--night)) fixed var(--night);
  --toolbox-height: 7.5rem;
  --font-size: 1rem;
  --font-heading: "Didot", "Bodoni MT", "Playfair Display", Georgia, "Liberation Serif", serif;
}

/* The page is always dark, and Stet's own buttons, dialogs and tooltips take the hotel's greens. */
html.dark {
  --background: #0b1f1e;
  --card: #112c2a;
  --popover: #112c2a;
  --secondary: #1b443f;
  --muted: #17423d;
  --accent: #1b443f;
  --border: #2c524d;
  --muted-foreground: #b4c4b9;
}

/* Each guest's color has to show on the marble, and carry white letters. */
.guest-0 { --guest: #d22f3f }
.guest-1 { --guest: #1f6fd6 }
.guest-2 { --guest: #c97400 }
.guest-3 { --guest: #8044cf }
.guest-4 { --guest: #0a8f73 }
.guest-5 { --guest: #d43f9d }

/* The list can make the page scroll, and a scroll bar that came and went would shift the lobby. */
@media (min-width: 56rem) {
  html { scrollbar-gutter: stable }
}

body {
  min-height: 100dvh;
  background: var(--backdrop);
  color: var(--cream);
}

h1, h2, h3, p { margin: 0 }
h1, h2, h3 { font-family: var(--font-heading) }

.hotel {
  max-width: 90rem;
  margin-inline: auto;
  padding: 0 1.5rem 1rem;
}

.masthead {
  display: flex;
  flex-wrap: wrap;
  align-items: center;
  gap: 0.5rem 1rem;
  padding-block: 0.8rem;
  margin-bottom: 1rem;
  border-bottom: 3px double var(--old-brass);
}

.masthead h1 {
  margin-right: auto;
  color: var(--brass);
  font-size: 1.3rem;
  font-weight: 400;
  letter-spacing: 0.16em;
  text-transform: uppercase;
}

.hotel main {
  display: grid;
  grid-template-columns: minmax(0, 1fr) 23rem;
  grid-template-rows: auto 1fr;
  grid-template-areas: "stage sign" "stage desk";
  align-items: start;
  gap: 1rem 2rem;
}

.sign { grid-area: sign }
.sign h2 { margin-block: 0.1rem 0.6rem; font-size: 2rem; font-weight: 400; line-height: 1.1 }
.desk { grid-area: desk; display: grid; gap: 1rem }
.eyebrow { color: var(--brass); font-size: 0.75rem; letter-spacing: 0.18em; text-transform: uppercase }
.note { color: var(--faded) }

.board { display: block; width: 100%; height: auto; user-select: none }
.faint-door { opacity: 0.45 }
.leaving { opacity: 0.25; filter: grayscale(1) }

/* The picture is as large as it can be while its controls stay in the window. */
.stage {
  grid-area: stage;
  position: sticky;
  top: 0.75rem;
  display: grid;
  gap: 0.75rem;
  justify-self: center;
  width: min(100%, max(30rem, (100dvh - 10.5rem) * var(--aspect)));
}

.picture { position: relative }
.controls { display: flex; flex-wrap: wrap; align-items: center; gap: 0.4rem; min-height: 2.75rem }
.main-button { width: 100%; min-height: 2.9rem; font-size: 1.05rem; font-weight: 600 }
.hotel .primary { background: var(--brass); color: var(--ink) }
.hotel .primary:hover { background: #f0cd7c }
.share { margin-top: 0.5rem }

@media (max-width: 56rem) {
  .hotel { padding-inline: 0.6rem }
  .masthead { gap: 0.2rem; padding-block: 0.3rem 0.6rem; margin-bottom: 0.7rem }
  .masthead h1 { font-size: 1rem; letter-spacing: 0.1em }

  .hotel main {
    grid-template-columns: minmax(0, 1fr);
    grid-template-rows: none;
    grid-template-areas: "sign" "stage" "desk";
    gap: 0.6rem;
  }

  .sign h2 { margin-bottom: 0.2rem; font-size: 1.5rem }
  .note { font-size: 0.9rem; line-height: 1.35 }
  .stage { position: static; gap: 0.3rem }
  .controls { gap: 0.15rem }
  .desk { gap: 0.6rem }
}

/* On a phone that's upright, the lobby stays in view while the forecast is scrolled up to it. The
   browser's bars can leave a phone's window nearly square, so any upright window counts up to 37rem.
   That's 592 pixels, which takes in every phone, and stops short of a small tablet's 600. */
@media (max-width: 56rem) and (max-aspect-ratio: 2 / 3), (max-width: 37rem) and (orientation: portrait) {
  .hotel main { display: flex; flex-direction: column; align-items: stretch; container-type: inline-size }
  .stage { display: contents }

  /* It leaves 15rem beneath it for six lines, if that doesn't make the posts too small to tap. */
  .picture {
    position: sticky;
    top: 0;
    z-index: 1;
    align-self: center;
    width: min(100%, max(17rem, 100svh - 15rem) * var(--aspect));
  }

  /* The list scrolls beneath the lobby, and would show through its street and on both sides of it.
     This backdrop hides it from edge to edge, which is main's width and the hotel's 0.6rem padding. */
  .picture::before { content: ""; position: absolute; inset: 0 calc(50% - 50cqw - 0.6rem); z-index: -1; background: var(--backdrop) }

  /* A control that gets the focus mustn't scroll into view beneath the lobby. No lobby is more than
     three quarters as tall as it's wide, so 80vw always clears it. */
  :is(.controls, .desk) :is(a, button, input) { scroll-margin-top: 80vw }
}
