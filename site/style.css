@import "stet/look";

@palette { color: #d9a441; gray: warm }

/* Each view's own styles are in a .css file beside it. These are the ones that they share. */
:root {
  --font-heading: "Iowan Old Style", "Palatino Linotype", Palatino, Georgia, "Liberation Serif", serif;
  --font-size: 15px;
  --brass: #d9a441;
  --brass-light: #f6dc97;
  --brass-dark: #7d5617;
  --enamel: #17503f;
  --enamel-dark: #0b2a21;
  --paper: #f5eedb;
  --ink: #2a2218;
  --red: #c23b2a;
}

body {
  min-height: 100dvh;
  background: radial-gradient(120% 80% at 30% 0, #33291f, #191410 70%) fixed #191410;
}

p { margin: 0 }
h1, h2, h3 { font-family: var(--font-heading); font-weight: 600; letter-spacing: 0 }

button.primary {
  color: var(--ink);
  font-weight: 600;
  background: linear-gradient(var(--brass-light), var(--brass));
  border-color: var(--brass-dark);
}

button.primary:hover:enabled:not([aria-disabled="true"]) { filter: brightness(1.08) }

/* The case's green enamel, with a brass rim and a rivet in each corner. */
.enamel {
  --rivet: radial-gradient(circle, var(--brass-light) 1px, var(--brass) 3px, #0008 4px, #0000 5.5px);
  border: 3px solid var(--brass);
  border-radius: 22px;
  background:
    var(--rivet) left 7px top 7px / 14px 14px no-repeat,
    var(--rivet) right 7px top 7px / 14px 14px no-repeat,
    var(--rivet) left 7px bottom 7px / 14px 14px no-repeat,
    var(--rivet) right 7px bottom 7px / 14px 14px no-repeat,
    radial-gradient(110% 90% at 25% 0, #246b55, var(--enamel) 45%, var(--enamel-dark));
  box-shadow: inset 0 0 0 1px var(--brass-dark), inset 0 0 24px #0007, 0 10px 28px #0008;
}

.nameplate {
  justify-self: center;
  padding: 3px 18px;
  border-radius: 4px;
  color: var(--ink);
  background: linear-gradient(var(--brass-light), var(--brass));
  box-shadow: 0 1px 3px #0009;
  font-size: 0.85rem;
  letter-spacing: 0.14em;
  text-transform: uppercase;
}

/* A sheet of the player's own notes. */
.paper {
  --background: var(--paper);
  --card: var(--paper);
  --border: #d9cda9;
  --muted: #ebe1c5;
  --muted-foreground: #66583f;
  display: grid;
  grid-template-columns: minmax(0, 1fr);
  gap: 8px;
  padding: 12px 16px 14px;
  border-radius: 6px;
  color: var(--ink);
  background: var(--paper);
  box-shadow: 0 10px 28px #0008;
}

.paper > header { display: flex; align-items: baseline; justify-content: space-between; gap: 12px }
.paper > header h2 { font-size: 1.15rem }
.paper > header p { color: var(--muted-foreground); font-size: 0.85rem }
