.board {
  display: block;
  width: 100%;
  height: 100%;
  overflow: visible;
  user-select: none;
  -webkit-tap-highlight-color: transparent;
}

.target { fill: transparent; cursor: pointer; outline: none; touch-action: manipulation; }
.target[aria-disabled="true"] { cursor: default; }
.target:focus-visible { fill: #ffffff55; stroke: #fff; stroke-width: 2; stroke-dasharray: 4 4; }
