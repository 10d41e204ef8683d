/* The list takes its height from the timeline beside it, and scrolls. */
.suspects { display: flex; flex-direction: column; padding: 12px 0 0; overflow: hidden; contain: size }
.suspects > header { padding: 0 14px 10px; gap: 8px }
.suspects select { width: auto; font-size: 13px }
.suspects .empty { margin: 0 14px }
.suspects ol { margin: 0; padding: 0; overflow-y: auto; list-style: none; scrollbar-width: thin }
.suspects li { margin: 0; border-top: 1px solid var(--rule) }
.suspects > footer { margin-top: auto; padding: 6px; border-top: 1px solid var(--rule) }

.case { display: grid; grid-template-columns: minmax(0, 1fr); gap: 3px; width: 100%; padding: 10px 14px; border-radius: 0; font-size: 12.5px; text-align: start; outline-offset: -2px; overflow-wrap: anywhere }
.case:hover { background: var(--paper) }
.case[aria-current=true] { background: color-mix(in srgb, var(--suspect) 13%, transparent) }
.case-title { display: flex; align-items: center; gap: 8px }
.case-title b { font-size: 15px }
.points { margin-left: auto; font-weight: 600; font-variant-numeric: tabular-nums; white-space: nowrap }
.outcome-waiting { background: var(--suspect); color: #2b1a00 }

.weight { display: flex; height: 6px; margin-block: 2px; overflow: hidden; border-radius: 3px; background: var(--rule) }
.by-passes { background: var(--suspect) }
.by-returns { background: var(--bounce) }
.counts { display: flex; flex-wrap: wrap; gap: 0 10px; font-size: 12px }
.counts i { display: inline-block; width: 7px; height: 7px; margin-right: 4px; border-radius: 50% }

@media (max-width: 960px) {
  .suspects { max-height: 330px; contain: none }
}
