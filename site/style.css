@import "stet/look";

@palette { color: #d2402a; gray: warm; buttons: ink }

:root {
  --paper: #f4efe3;
  --white: #fffdf6;
  --ink: #0d0e14;
  --vermilion: #c23620;
  --font-sans: "Iowan Old Style", "Palatino Linotype", Palatino, Georgia, "Liberation Serif", serif;
  --font-heading: var(--font-sans);
  --font-size: 16px;
  --radius: 4px;
}

body { background: var(--paper); color: var(--ink) }

main { position: relative; height: 100dvh; overflow: hidden }

canvas { display: block; width: 100%; height: 100%; touch-action: none; user-select: none }

/* A slip of paper that lies on the picture, and stays readable once the sky is black. */
.slip {
  position: absolute;
  padding: 1rem 1.1rem;
  background: var(--white);
  border: solid var(--ink);
  border-width: 1.5px 2px 3px 1.5px;
  border-radius: 14rem 0.7rem 12rem 0.6rem / 0.6rem 12rem 0.7rem 14rem;
}

header.slip { left: 1.25rem; bottom: 1.25rem; width: 16rem }

h1 { margin: 0; font-size: 1.5rem; font-weight: 400; line-height: 1 }
h1 em { display: block; font-size: 2.7rem; font-weight: 700; letter-spacing: -0.03em }
