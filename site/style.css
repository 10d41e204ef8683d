@import "stet/look";
@import "./styles/timeline.css";

@palette { color: #1f6f6b; gray: warm }

:root {
  --font-size: 14px;
  --font-heading: "Iowan Old Style", "Palatino Linotype", Palatino, Georgia, serif;
  --paper: light-dark(#f5f1e8, #161918);
  --panel: light-dark(#fffdf9, #1f2322);
  --ink: light-dark(#1d2b2a, #ecebe4);
  --rule: light-dark(#e4ded0, #343a38);
  --bike: light-dark(#1f6f6b, #6cc3bb);
  --bike-wash: light-dark(#b5d3cd, #335a56);
  --suspect: #f0a01e;
  --suspect-text: light-dark(#945600, #f5b547);
  --hollow: light-dark(#cc2f45, #ff6b7d);
  --van: light-dark(#6c52c4, #b2a0f5);
}

html, body { background: var(--paper); color: var(--ink) }

.page { max-width: 1560px; margin: 0 auto; padding: 14px 20px 40px }
.page > main { display: grid; grid-template-columns: minmax(0, 1fr); gap: 12px }

.masthead { display: flex; flex-wrap: wrap; align-items: center; gap: 8px 12px; margin-bottom: 12px }
.masthead h1 { margin: 0; font-size: 26px; line-height: 1.15; letter-spacing: -0.01em }
.masthead hgroup { margin-right: auto }
.masthead p { margin: 0; color: var(--muted-foreground) }
.source { max-width: min(24rem, 100%); overflow: hidden; color: var(--muted-foreground); text-overflow: ellipsis; white-space: nowrap }

.summary { display: flex; flex-wrap: wrap; gap: 0 26px; margin: 0; padding: 0; color: var(--muted-foreground); list-style: none }
.summary li { margin: 0 }
.summary b { color: var(--ink); font: 700 22px var(--font-heading) }
.summary .of-suspects b { color: var(--suspect-text) }
.summary .of-hollows b { color: var(--hollow) }

.loader { width: min(38rem, 94vw) }
.loader .drop-zone { padding: 20px }
.sheets select { flex: none; width: auto }

.panel { min-width: 0; padding: 12px 16px; border: 1px solid var(--rule); border-radius: 12px; background: var(--panel) }
.panel > header, .panel > footer { display: flex; flex-wrap: wrap; align-items: center; justify-content: space-between; gap: 8px 16px }
.panel h2 { margin: 0; font-size: 18px }

@media (max-width: 700px) {
  .page { padding-inline: 8px }
  .panel { padding-inline: 10px }
}
