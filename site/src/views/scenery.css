.sun { fill: #ffe08a; stroke: #fff3c466; stroke-width: 12 }
.far-hills { fill: #b3d3bd }
.hills { fill: #94c197 }
.house { fill: #f6ecdc }
.roof { fill: #c2644a }
.windows { fill: #e8b64c }
.earth { fill: #39424a }
.turf { fill: none; stroke: #5f9e62; stroke-width: 7; stroke-linecap: round }

/* The long fade keeps the sky from flashing when the days go by quickly. */
.night { fill: #14214d; transition: opacity 2s linear }
.gloom { fill: #46525f; transition: opacity 0.6s }

.cloud { fill: #fff; opacity: 0.7 }
.cloud.heavy { fill: #59636f; opacity: 0.95 }
.rain path {
  stroke: #e3f1ff;
  stroke-width: 1.5;
  stroke-linecap: round;
  animation: fall 0.7s linear infinite;
}

@keyframes fall { to { transform: translate(-30px, 112px) } }
