@import "stet/look";

@palette { color: #e9b949; gray: cool }

:root {
  --night: #0e121a;
  --panel: #181e2a;
  --background: var(--night);
  --popover: light-dark(white, #1e2534);
  --secondary: light-dark(white, #242c3c);
  --accent: light-dark(white, #283041);
  --brass: #e9b949;
  --alarm: #ff6b6b;
  --good: #7fe0a8;
  --panel-radius: 14px;
  --font-heading: "Iowan Old Style", "Palatino Linotype", Palatino, Georgia, serif;

  /* Otherwise a scroll bar that appeared would shrink the floor, and move the score. */
  scrollbar-gutter: stable;
}
