@import "stet/look";

@palette { color: #5b8cff }

:root {
  color-scheme: dark;
  --font-size: 14px;
  --radius: 10px;
  --ocean: #0a1226;
  --over: #ffb03a;
  --alarm: #ff5d6c;
}
