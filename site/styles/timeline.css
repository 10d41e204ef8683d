.timeline { --names: 168px }
.timeline > footer { margin-top: 8px }
.scroller { max-height: 70vh; overflow: hidden auto }

/* Everything keeps room for the rows' scroll bar, so that the axis lines up with them. */
.scroller, .timeline > .lane, .timeline > .rows { scrollbar-gutter: stable; scrollbar-width: thin }
.timeline > .lane, .timeline > .rows { overflow: hidden }

.rows { position: relative }
.lane { display: grid; grid-template: 100% / var(--names) minmax(0, 1fr); height: 28px; border-bottom: 1px solid var(--rule) }
.lane-name { display: flex; align-items: center; justify-content: space-between; gap: 6px; padding-right: 10px; font-size: 13px; white-space: nowrap }
.lane-name > span { overflow: hidden; text-overflow: ellipsis }
.lane svg { display: block; width: 100%; height: 100% }
.track { position: relative; overflow: hidden }
.timeline path { vector-effect: non-scaling-stroke }

.surface { position: absolute; inset: 0 0 0 var(--names); overflow: hidden; cursor: crosshair; touch-action: pan-y; user-select: none; outline-offset: -2px }
.surface:active { cursor: grabbing }
.cursor { position: absolute; inset-block: 0; width: 2px; margin-left: -1px; background: var(--ink); pointer-events: none }
.lane.chosen { background: color-mix(in srgb, var(--ink) 6%, transparent); font-weight: 700 }

.axis { height: 36px; margin-top: 4px; border-color: var(--muted-foreground) }
.period { align-self: center; margin: 0; padding-right: 8px; font-size: 12px; font-weight: 600; line-height: 1.2 }
.tick { position: absolute; bottom: 0; padding: 0 0 2px 4px; border-left: 1px solid var(--muted-foreground); color: var(--muted-foreground); font-size: 12px; white-space: nowrap }

.lane .upward { height: calc(100% - 3px); margin-top: 3px; transform: scaleY(-1) }
.standing { fill: var(--bike-wash) }
.doubtful { fill: var(--suspect) }
.hollow { stroke: var(--hollow); stroke-width: 56px }
.hollow-total { color: var(--hollow); font-size: 11px; font-variant-numeric: tabular-nums }

.legend { display: flex; flex-wrap: wrap; gap: 2px 14px; margin: 0; padding: 0; font-size: 12px; list-style: none }
.legend li { display: flex; align-items: center; gap: 5px; margin: 0 }
.legend i { width: 14px; height: 10px; border-radius: 2px }
.key-bike { background: var(--bike-wash) }
.key-suspect { background: var(--suspect) }
.key-hollow { background: var(--hollow) }

@media (max-width: 700px) {
  .timeline { --names: 96px }
  .axis { height: 48px }
  .tick.minor, .hollow-total { display: none }
}
