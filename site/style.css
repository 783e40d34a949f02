@import "stet/look";
@import "./styles/desk.css";
@import "./styles/instruments.css";
@import "./styles/leaves.css";
@import "./styles/engraving.css";
@import "./styles/plate.css";
@import "./styles/ornament.css";
@import "./styles/board.css";
@import "./styles/narrow.css";
@import "./styles/print.css";

@palette { color: #d9ad55; gray: cool }

:root {
  --serif: "Iowan Old Style", "Palatino Linotype", Palatino, "Book Antiqua", Georgia, "Liberation Serif", serif;
  --font-heading: var(--serif);
  --radius: 5px;
  --brass: #e6c67e;

  /* The desk is dark, and a printout is light. */
  --background: light-dark(#fff, #111829);
  --card: light-dark(#fff, #19223a);
  --popover: var(--card);
  --border: light-dark(#ddd, #2b3652);
  --secondary: light-dark(#eee, #242f4b);
  --muted: var(--secondary);
  --accent: var(--secondary);
}

/* The chart's paper and inks. The index is printed on white, whatever the plate's coloring. */
:root, .printout {
  --paper: #f0e2c0;
  --night: #f8efd8;
  --ground: #b9c9c6;
  --ink: #35271a;
  --red: #9c3420;
  --gold: #d7a53c;
  --gilt: #e6c67e;
  --cloud: #6f8fb0;
}

.midnight {
  --paper: #0d1730;
  --night: #0f1b3d;
  --ground: #172a58;
  --ink: #efd48c;
  --red: #f4a77c;
  --gold: #fff6d6;
  --gilt: #1f3468;
  --cloud: #7595d6;
  --wash: 24%;
  --underlay: #1a3478;
}
