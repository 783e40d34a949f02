@import "stet/look";
@import "./styles/engraving.css";
@import "./styles/plate.css";

@palette { color: #d9ad55; gray: cool }

:root {
  --serif: "Iowan Old Style", "Palatino Linotype", Palatino, "Book Antiqua", Georgia, "Liberation Serif", serif;
}
