.when { margin-left: 6px; color: var(--muted-foreground); font: 400 14px var(--font-sans); font-variant-numeric: tabular-nums }
.stepper { --gap: 4px }
.caption { margin: 2px 0 6px; color: var(--muted-foreground); font-size: 13px }
.caption.is-hollow { color: var(--hollow) }

.slots { display: grid; grid-template-columns: repeat(auto-fit, minmax(50px, 1fr)); min-height: 116px; margin: 0; padding: 0; list-style: none }
.slot { display: grid; grid-template: 94px 22px / minmax(0, 1fr); margin: 0 }

/* Each dock is a post on the curb, which its bike hides. */
.slot:not(:has(.parked))::before { content: ""; place-self: end center; width: 7px; height: 20px; border-radius: 4px 4px 0 0; background: var(--rule) }
.dock { grid-row: 2; border-top: 2px solid var(--muted-foreground); color: var(--muted-foreground); font-size: 11px; line-height: 20px; text-align: center }
.dock.unpopular { background: repeating-linear-gradient(135deg, var(--rule) 0 2px, transparent 2px 6px) }

.parked { display: grid; grid-template: 18px 14px minmax(0, 1fr) / minmax(0, 1fr); gap: 0; padding: 2px 2px 0; border-radius: 8px 8px 0 0; color: var(--bike); font-size: 13px; line-height: 1.2; text-align: center }
.parked b { overflow: hidden; text-overflow: ellipsis; white-space: nowrap }
.parked small { color: var(--muted-foreground); font-size: 11px }
.parked.suspect { color: light-dark(#b86a00, var(--suspect)) }
.parked.locked { color: var(--lock) }
.parked.locked small { display: flex; align-items: center; justify-content: center; gap: 1px; color: var(--ink); font-size: 10px }
.parked.locked small svg { flex: none; width: 10px; height: 10px }
.parked:hover, .parked[aria-current=true] { background: color-mix(in srgb, currentColor 11%, transparent) }

.parked .bicycle { place-self: end center; width: 100%; max-width: 64px; height: auto; overflow: visible }
.bicycle { fill: none; stroke: currentColor; stroke-width: 2; stroke-linecap: round; stroke-linejoin: round }
.basket, .hiss { stroke-width: 1.3 }
.rider { stroke: var(--ink); stroke-width: 3.5 }
.rider circle { fill: var(--ink) }

@media (prefers-reduced-motion: no-preference) {
  .taken .bicycle { animation: set-off 0.5s ease-out }
}

@keyframes set-off { from { transform: translateX(-7px) rotate(-4deg) } }
