.road, .axis { position: relative; margin-inline: 1.25rem }
.road { --tone: var(--primary-text); --booked: light-dark(#17713f, #6fd49a); height: 3.5rem }
.road.urgent { --tone: light-dark(#c42b2b, #ff8a80) }
.road::before { content: ""; position: absolute; inset: calc(60% - 1px) 0 auto; border-top: 2px dashed var(--border) }
.road > span { position: absolute; top: 60%; translate: -50% -50% }

.road > .band {
  box-sizing: content-box;
  padding: .75rem;
  border-radius: 1rem;
  background: color-mix(in srgb, var(--tone) 20%, var(--background));
  translate: -.75rem -50%;
}
.road > .garage { top: 18%; display: grid; color: var(--tone) }
.road > .booked-day { top: 100%; display: grid; color: var(--booked) }
.dot { z-index: 1; width: .8rem; height: .8rem; border: 2px solid var(--muted-foreground); border-radius: 50%; background: var(--background) }
.dot.gathered { border-color: var(--tone); background: var(--tone) }
.dot.covered { border-color: var(--booked); border-radius: .15rem; background: var(--booked) }

.axis { height: 1.5rem; color: var(--muted-foreground); font-size: .75rem }
.axis span { position: absolute; translate: -50%; white-space: nowrap }
