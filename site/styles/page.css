html, body { background: var(--paper); color: var(--ink) }

.page { max-width: 1560px; margin: 0 auto; padding: 14px 20px 40px }
.page > main { display: grid; grid-template-columns: minmax(0, 1fr); gap: 12px }

.masthead { display: flex; flex-wrap: wrap; align-items: center; gap: 8px 12px; margin-bottom: 12px }
.masthead h1 { margin: 0; font-size: 26px; line-height: 1.15; letter-spacing: -0.01em }
.masthead hgroup { margin-right: auto }
.masthead hgroup p { margin: 0; color: var(--muted-foreground) }
.source { max-width: min(24rem, 100%); overflow: hidden; color: var(--muted-foreground); text-overflow: ellipsis; white-space: nowrap }

.summary { display: flex; flex-wrap: wrap; gap: 0 26px; margin: 0; padding: 0; color: var(--muted-foreground); list-style: none }
.summary li { margin: 0 }
.summary b { color: var(--ink); font: 700 22px var(--font-heading) }
.summary .of-suspects b { color: var(--suspect-text) }
.summary .of-hollows b { color: var(--hollow) }
.finder { width: 15rem; margin-left: auto }
.finder input { width: 100% }

:is(.overhangs, .silences, .clocks) { display: block }
:is(.overhangs, .silences, .clocks) p { margin: 0 0 4px }
:is(.overhangs, .silences, .clocks) :is(ul, li) { margin: 0; padding: 0; list-style: none }
.silences ul { max-height: 6.5lh; overflow-y: auto }

.method h2 { outline: none }
.method h2 + p { color: inherit }
.method .bicycle { width: 52px; height: 47px; margin-top: -14px; color: var(--suspect-text) }
.loader, .method { width: min(38rem, 94vw) }
.loader .drop-zone { padding: 20px }
.sheets small { white-space: normal }
.sheets select { flex: none; width: auto }

.panel { min-width: 0; padding: 12px 16px; border: 1px solid var(--rule); border-radius: 12px; background: var(--panel) }
.panel > header, .panel > footer { display: flex; flex-wrap: wrap; align-items: center; justify-content: space-between; gap: 8px 16px }
.panel h2 { margin: 0; font-size: 18px }

.tables { --background: var(--panel) }
.tables [role=tabpanel] > p { margin: 10px 0 }

.desk { display: grid; grid-template-columns: 320px minmax(0, 1fr); gap: 12px }
.scene { display: grid; grid-template: auto 1fr / minmax(0, 1fr); gap: 12px; scroll-margin-top: 8px }

@media (max-width: 960px) {
  .desk { grid-template-columns: minmax(0, 1fr) }
}

@media (max-width: 700px) {
  .page { padding-inline: 8px }
  .source, .finder { flex-basis: 100% }
  .panel { padding-inline: 10px }
}
