/* It has the color of the cell's ring on the chart, with dark edges to show on a gold plume. */
.mark {
  position: absolute;
  width: 18px;
  height: 18px;
  translate: -50% -50%;
  border: 2px solid #ffd166;
  border-radius: 50%;
  box-shadow: 0 0 0 2px #03040c, inset 0 0 0 2px #03040c;
  pointer-events: none;
}
