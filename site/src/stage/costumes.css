.dots { stroke: #fff8e6; stroke-width: 7; stroke-linecap: round }

.mark { animation: appear 0.45s cubic-bezier(0.3, 1.8, 0.5, 1) both }

.rain {
  stroke: #4d68c9;
  stroke-width: 2.5;
  stroke-linecap: round;
  stroke-dasharray: 4 8;
  animation: fall 0.6s linear infinite;
}

@keyframes appear { from { scale: 0.3; opacity: 0 } }
@keyframes fall { to { stroke-dashoffset: -12 } }
