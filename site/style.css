@import "stet/look";
@import "./styles/layout.css";
@import "./styles/charts.css";
@import "./styles/panels.css";
@import "./styles/report.css";

@palette { color: #33518f; gray: cool; buttons: ink }

:root {
  --font-size: 14px;
  --desk: light-dark(#f0f2f6, #0b0e14);
  --panel: light-dark(#fff, #141922);
  --rule: light-dark(#dfe3ea, #29303d);
  --floor: light-dark(#a9b2c3, #4d586d);
  --lit: light-dark(#ffd43b55, #ffd43b2e);
  --curve: light-dark(#27407a, #b9cdfa);
  --loss: light-dark(#d11a2a, #ff6b6b);
}

/* Each cause has one color, wherever it appears. */
.wireless { --tone: light-dark(#0f9d84, #2fd3b3) }
.upload_queue { --tone: light-dark(#e8820c, #ffab45) }
.download_queue { --tone: light-dark(#2f74e6, #62a0ff) }
.farther_out { --tone: light-dark(#d6408f, #f874b8) }
.route_change { --tone: light-dark(#7a4fd6, #b194ff) }
.unexplained { --tone: light-dark(#8791a3, #7c879b) }
