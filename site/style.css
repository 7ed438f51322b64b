@import "stet/look";

@palette { color: #2f5d43; gray: warm }

.road {
  position: fixed;
  inset: 0;
  overflow: hidden;
}

canvas {
  position: absolute;
  inset: 0;
  width: 100%;
  height: 100%;
}
