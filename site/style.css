@import "stet/look";
@import "./styles/frame.css";
@import "./styles/dock.css";
@import "./styles/side.css";
@import "./styles/report.css";
@import "./styles/plants.css";
@import "./styles/shrews.css";
@import "./styles/small_screens.css";

@palette { color: #ffc233 }

:root {
  --radius: 12px;
  --font-heading: "Iowan Old Style", "Palatino Linotype", Palatino, Georgia, serif;
  --night: #0e1f19;
  --panel: #162e25;
  --line: #2b4a3c;
  --cream: #f6f1de;
  --sage: #a9c2ad;
  --nectar: #ffc233;
}
