/* The floor shrinks with the window's height, so that the score shows below it. */
.app { max-width: clamp(1120px, 180vh - 300px, 1480px); margin-inline: auto; padding: 0 16px 16px }

header { display: flex; flex-wrap: wrap; align-items: center; gap: 4px 20px; padding-block: 8px }
h1 { margin: 0; font-size: 1.35rem; color: var(--brass); white-space: nowrap }
h1 i { color: var(--muted-foreground); font-weight: 400 }
nav { min-width: 0; margin-inline: auto }
.tools { display: flex }

.bench { margin: 0; padding: 0; display: grid; grid-template-columns: minmax(0, 1fr) 330px; gap: 10px }
aside { display: flex; flex-direction: column; gap: 10px }
.stage, .panel { border-radius: var(--panel-radius); background: var(--panel) }
.stage { align-content: center; overflow: clip }
.stage > p { margin: -6px 14px 8px; color: var(--muted-foreground); font-size: 0.8rem; text-align: center }
.panel { padding: 12px 14px }
.tune { grid-column: 1 / -1; padding: 4px 12px 8px 6px }

/* What the report says changes with each note. Its size mustn't, since that would move the score.
   So it takes no size from its contents, and has room for the most that it shows: the verdict,
   three lines of misses, the hint and the remedies. */
.report {
  display: flex;
  flex: 1;
  flex-direction: column;
  gap: 6px;
  contain: size;
  min-height: calc(12.75rem + var(--challenge-height, 0rem));
  overflow-y: auto;
  outline: none;
}

/* A song's challenge takes two more lines of small print, and the gap above them. */
.has-challenge { --challenge-height: 3rem }

/* The floor is sized by its width, which is 1.8 times its height (see views/geometry.stet).
   A swipe on the floor draws on it, so each layout has to leave a strip to scroll by. In this one
   the floor is 96 px shorter than the window, and at least half of that is always above or below it. */
.stage {
  --floor-height: calc(100svh - 96px);
  --least-floor-width: 0px;
  --floor-width: max(var(--least-floor-width), var(--floor-height) * 1.8);
}

/* In a short, wide window the panels stand side by side, so that all of the score's rows show. */
@media (min-width: 1200px) and (max-height: 760px) {
  .app { max-width: 1480px; padding-bottom: 4px }
  .bench { grid-template-columns: minmax(0, 1fr) 260px 330px; --settings-columns: 1fr }
  aside { display: contents }

  /* The floor leaves 360 px for the header and the score, unless that would make it too small to
     use. However tall it is, the panels beside it leave a strip to swipe. */
  .stage { --floor-height: calc(100vh - 360px); --least-floor-width: 460px }
}

@media (max-width: 1080px) {
  nav { order: 1; width: 100% }
  .tools { margin-inline-start: auto }
}

@media (max-width: 820px) {
  .app { padding-inline: 8px }
  header { column-gap: 0 }
  .bench { grid-template-columns: minmax(0, 1fr) }
  aside { display: contents }
  .report { order: 1 }
  .stage > p { margin-top: 0 }
}

@media (max-width: 500px) {
  h1 { flex: 1; font-size: 1.1rem; line-height: 1.1; white-space: normal }
}
