@import "stet/look";
@import "./styles/page.css";
@import "./styles/rack.css";
@import "./styles/suspects.css";
@import "./styles/timeline.css";

@palette { color: #1f6f6b; gray: warm }

:root {
  --font-size: 14px;
  --font-heading: "Iowan Old Style", "Palatino Linotype", Palatino, Georgia, serif;
  --paper: light-dark(#f5f1e8, #161918);
  --panel: light-dark(#fffdf9, #1f2322);
  --ink: light-dark(#1d2b2a, #ecebe4);
  --rule: light-dark(#e4ded0, #343a38);
  --bike: light-dark(#1f6f6b, #6cc3bb);
  --bike-wash: light-dark(#b5d3cd, #335a56);
  --suspect: #f0a01e;
  --suspect-text: light-dark(#945600, #f5b547);
  --hollow: light-dark(#cc2f45, #ff6b7d);
  --bounce: light-dark(#2456c9, #86aaff);
  --lock: light-dark(#6b7280, #9aa3b2);
  --lock-wash: light-dark(#9aa0ab, #5d6573);
  --van: light-dark(#9a4fc0, #d29cf0);
}
