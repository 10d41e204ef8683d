.timeline { --names: 168px }
.panel.timeline > footer { display: grid; gap: 2px; margin-top: 8px }
.scroller { max-height: 70vh; margin: 0; padding: 0; overflow: hidden auto }

/* Everything keeps room for the rows' scroll bar, so that the axis lines up with them. */
.scroller, .timeline > .lane, .timeline > .rows { scrollbar-gutter: stable; scrollbar-width: thin }
.timeline > .lane, .timeline > .rows { overflow: hidden }

.rows { position: relative }
.lane { display: grid; grid-template: 100% / var(--names) minmax(0, 1fr); height: 28px; border-bottom: 1px solid var(--rule) }
.lane-name { display: flex; align-items: center; justify-content: space-between; gap: 6px; padding-right: 10px; font-size: 13px; white-space: nowrap }
.lane-name > .link { display: block; min-width: 0; color: inherit; font: inherit; text-decoration-color: var(--rule); white-space: nowrap }
.lane-name > :first-child { flex: 0 1 auto; overflow: hidden; text-overflow: ellipsis }
.lane > svg, .track > svg { display: block; width: 100%; height: 100% }
.track { position: relative; overflow: hidden }
.timeline path { vector-effect: non-scaling-stroke }

.surface { position: absolute; inset: 0 0 0 var(--names); overflow: hidden; cursor: crosshair; touch-action: pan-y; user-select: none; outline-offset: -2px }
.surface:active { cursor: grabbing }
.cursor { position: absolute; inset-block: 0; width: 2px; margin-left: -1px; background: var(--ink); pointer-events: none }
.lane.chosen { background: color-mix(in srgb, var(--ink) 6%, transparent); font-weight: 700 }

.axis { height: 36px; margin-top: 4px; border-color: var(--muted-foreground) }
.period { align-self: center; margin: 0; padding-right: 8px; font-size: 12px; font-weight: 600; line-height: 1.2 }
.period span { display: inline-block }
.tick { position: absolute; bottom: 0; padding: 0 0 2px 4px; border-left: 1px solid var(--muted-foreground); color: var(--muted-foreground); font-size: 12px; white-space: nowrap }

.lane .upward { height: calc(100% - 3px); margin-top: 3px; transform: scaleY(-1) }
.standing { fill: var(--bike-wash) }
.doubtful { fill: var(--suspect) }
.locked-stock { fill: var(--lock-wash); fill-rule: evenodd }
.hollow { stroke: var(--hollow); stroke-width: 56px }
.hollow-total { color: var(--hollow); font-size: 11px; font-variant-numeric: tabular-nums }

.docks .lane { height: 26px }
.stay, .suspect-stay, .lock, .gap, .docks .hollow { stroke-width: 20px }
.stay { stroke: var(--bike-wash) }
.suspect-stay { stroke: light-dark(var(--suspect), #99600a) }
.lock { stroke: var(--lock-wash) }
.gap { stroke: var(--muted-foreground); stroke-dasharray: 1.5 3 }
.pass, .pickup, .quick-return { stroke-linecap: round }
.pass { stroke: var(--ink); stroke-width: 2.5px; opacity: 0.6; transform: translateY(0.5px) }
.pickup { stroke: var(--ink); stroke-width: 6.5px }
.quick-return { stroke: var(--bounce); stroke-width: 9px }
.bar-label { position: absolute; inset-block: 0; display: flex; align-items: center; container-type: inline-size; font-size: 10.5px; font-weight: 600; line-height: 11px; white-space: nowrap }
.bar-label span { margin: 0 3px 5px 6px; overflow: hidden; text-overflow: ellipsis }

@container (width < 30px) {
  .bar-label span { display: none }
}

.ride { stroke: var(--bike) }
.van { stroke: var(--van) }
.followed .lane { border: 0 }
.followed :is(.ride, .van) { stroke-width: 6px; transform: translateY(0.5px) }
.whereabouts { margin: 0; padding: 0 0 3px var(--names); border-bottom: 1px solid var(--muted-foreground); color: var(--muted-foreground); font-size: 12px }
.entry { stroke: var(--ink); stroke-width: 7px; stroke-linecap: square; transform: translateY(-0.6px) }
.whereabouts:has(+ .entries) { padding-bottom: 0; border: 0 }
.entries { max-height: 3.5lh; margin: 0; padding: 0 0 3px var(--names); overflow-y: auto; border-bottom: 1px solid var(--muted-foreground); font-size: 12px; line-height: 18px; list-style: none; scrollbar-width: thin }
.entries li { margin: 0 }
.entries .link { color: inherit; font: inherit; text-decoration-color: var(--rule) }
.thread { position: absolute; top: 0; left: var(--names); width: calc(100% - var(--names)); height: 100%; stroke-linecap: round }
.thread .stay { stroke: var(--ink); stroke-width: 3px }
.thread .lock { stroke: var(--lock); stroke-width: 7px; stroke-linecap: butt }
.thread :is(.ride, .van) { stroke-width: 1.5px }
.thread .gap { stroke: var(--ink); stroke-width: 2px; stroke-dasharray: 1 5 }

.legend { display: flex; flex-wrap: wrap; gap: 2px 14px; margin: 0; padding: 0; font-size: 12px; list-style: none }
.legend li { display: flex; align-items: center; gap: 5px; margin: 0 }
.legend i { width: 14px; height: 10px; border-radius: 2px }
.key-bike { background: var(--bike-wash) }
.key-suspect { background: var(--suspect) }
.key-lock { background: var(--lock-wash) }
.key-hollow { background: var(--hollow) }
.legend .key-ride { height: 4px; background: var(--bike) }
.legend .key-van { height: 4px; background: var(--van) }
.key-gap { background: repeating-linear-gradient(90deg, var(--muted-foreground) 0 1.5px, transparent 1.5px 4px) }
.legend .key-pickup { width: 7px; height: 7px; border-radius: 50%; background: var(--ink) }
.legend .key-entry { width: 7px; height: 7px; border-radius: 0; background: var(--ink) }
.legend .key-pass { width: 3px; height: 3px; background: var(--ink) }
.legend .key-quick-return { width: 9px; height: 9px; border-radius: 50%; background: var(--bounce) }

@media (max-width: 700px) {
  .timeline { --names: 96px }
  .axis { height: 48px }
  .tick.minor, .hollow-total { display: none }
}
