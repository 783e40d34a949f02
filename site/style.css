@import "stet/look";
@import "./styles/desk.css";
@import "./styles/instruments.css";
@import "./styles/leaves.css";
@import "./styles/engraving.css";
@import "./styles/plate.css";

@palette { color: #d9ad55; gray: cool }

:root {
  --serif: "Iowan Old Style", "Palatino Linotype", Palatino, "Book Antiqua", Georgia, "Liberation Serif", serif;
  --font-heading: var(--serif);
  --radius: 5px;
  --brass: #e6c67e;
  --background: #111829;
  --card: #19223a;
  --popover: #19223a;
  --border: #2b3652;

  /* The chart's paper and inks. */
  --paper: #f0e2c0;
  --night: #f8efd8;
  --ink: #35271a;
  --red: #9c3420;
  --gold: #d7a53c;
  --gilt: #e6c67e;
  --cloud: #6f8fb0;
}
