@import "stet/look";

@palette { color: #0d6e52; gray: warm }

:root {
  --radius: 8px;
  --paper: light-dark(#f5f2ea, #161715);
  --panel: light-dark(#fffefb, #20221f);
}

body { background: var(--paper); }

.page { max-width: 84rem; margin-inline: auto; padding: 0 clamp(0.75rem, 2.5vw, 2rem) 3rem; }

.masthead { display: flex; align-items: center; gap: 0.85rem; padding-block: 1.1rem; }
.masthead hgroup { flex: 1; display: block; }
.masthead h1 { margin: 0; font-size: clamp(1.05rem, 2.2vw, 1.4rem); line-height: 1.25; }
.masthead p { margin: 0; color: var(--muted-foreground); }
.logo { display: grid; place-items: center; flex: none; width: 2.75rem; aspect-ratio: 1; color: #fff; background: #0d6e52; border-radius: 12px; }
.logo svg { width: 1.55rem; height: 1.55rem; }

.layout { display: grid; gap: 1.1rem; padding: 0; }
