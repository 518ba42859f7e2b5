@import "stet/look";

@palette { color: #d2402a; gray: warm; buttons: ink }

:root {
  --paper: #f4efe3;
  --white: #fffdf6;
  --ink: #0d0e14;
  --vermilion: #c23620;
  --font-sans: "Iowan Old Style", "Palatino Linotype", Palatino, Georgia, "Liberation Serif", serif;
  --font-heading: var(--font-sans);
  --font-size: 16px;
  --radius: 4px;
}

body { background: var(--paper); color: var(--ink) }

main { position: relative; height: 100dvh; overflow: hidden }

canvas { display: block; width: 100%; height: 100%; touch-action: none; user-select: none; cursor: crosshair }
canvas.with-glove { cursor: grab }
canvas.with-glove:active { cursor: grabbing }
canvas.over-window { cursor: pointer }

/* A slip of paper that lies on the picture, and stays readable once the sky is black. */
.slip {
  position: absolute;
  padding: 1rem 1.1rem;
  background: var(--white);
  border: solid var(--ink);
  border-width: 1.5px 2px 3px 1.5px;
  border-radius: 14rem 0.7rem 12rem 0.6rem / 0.6rem 12rem 0.7rem 14rem;
}

header.slip { left: 1.25rem; bottom: 1.25rem; width: 16rem }

h1 { margin: 0; font-size: 1.5rem; font-weight: 400; line-height: 1 }
h1 em { display: block; font-size: 2.7rem; font-weight: 700; letter-spacing: -0.03em }

.tray { right: 1.25rem; bottom: 1.25rem; width: 12.5rem; padding: 0.8rem }
.tools { display: grid; gap: 2px }

.tools button {
  display: flex;
  align-items: center;
  justify-content: start;
  gap: 0.65rem;
  padding: 0.25rem 0.4rem;
  font-size: 1.05rem;
  border-radius: 1.4rem 0.5rem 1.6rem 1.2rem / 1.2rem 1.6rem 0.5rem 1.4rem;
}

.tools button:hover { background: var(--paper) }
.tools button[aria-pressed="true"] { background: var(--ink); color: var(--white) }

.daub {
  display: grid;
  flex: none;
  place-items: center;
  width: 2rem;
  height: 2rem;
  color: var(--ink);
  background: var(--daub);
  border-radius: 58% 42% 52% 48% / 45% 56% 44% 55%;
}

.daub svg { width: 1.2rem; height: 1.2rem }

.advice { min-height: 5.2em; margin: 0.6rem 0.3rem 0; font-size: 0.95rem; font-style: italic; line-height: 1.3 }

.tool-water { --daub: #a6cfee }
.tool-soap { --daub: #f5c0d0 }
.tool-wax { --daub: #f3cd74 }
.tool-lamp { --daub: #f3a58c }
.tool-glove { --daub: #b5dcc0 }
.tool-peel { --daub: #f4e77e }
.tool-night { --daub: #b3b5d6 }
