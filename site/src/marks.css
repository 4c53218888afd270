.marks { display: inline-flex; gap: 0.2em }

.mark {
  flex: none;
  width: 1em;
  height: 1em;
  fill: transparent;
  stroke: var(--input);
  stroke-width: 1.5px;
  stroke-dasharray: 3 4;
  stroke-linecap: round;
  stroke-linejoin: round;
  transition: fill 0.4s;
}

.mark > * { vector-effect: non-scaling-stroke }
.mark.filled { fill: var(--place-color); stroke: var(--place-color); stroke-dasharray: none }
