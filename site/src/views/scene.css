.scene { display: block; width: 100%; height: auto }

text {
  font-size: 15px;
  font-weight: 600;
  text-anchor: middle;
  fill: #1d2f33;
  stroke: #fffe;
  stroke-width: 3;
  stroke-linejoin: round;
  paint-order: stroke;
}
text.buried { fill: #dfe6ea; stroke: none }
text.scale { font-size: 11px; text-anchor: end; stroke-width: 2 }

.water { fill: #8fd6e4 }
.liquor { fill: #b08a55; transition: opacity 0.4s }
.settled, .floc, .sinking { fill: #6e4a26 }
.layer { transition: y 0.3s, height 0.3s }
.wall {
  fill: none;
  stroke: #d5dadc;
  stroke-width: 7;
  stroke-linejoin: round;
  stroke-linecap: round;
}
.steel { fill: #b5c3cb }
.airline { fill: none; stroke: #b5c3cb; stroke-width: 3.5; stroke-linecap: round }
.tick { stroke: #1d2f33 }
.spill-line { stroke: #c8372d; stroke-width: 1.5; stroke-dasharray: 6 5 }
.cab { fill: #e8b64c }
.truck circle { fill: #1b2024; stroke: #b5c3cb; stroke-width: 2 }

.pipe { fill: none; stroke-linejoin: round }
.casing { stroke: #6b7982; stroke-width: 16 }
.sewage .stream { stroke: #c4ac7c }
.sludge .stream { stroke: #c68f4c }
.clean .stream { stroke: #8fd6e4 }
.ripples {
  stroke: #fff9;
  stroke-width: 3;
  stroke-linecap: round;
  stroke-dasharray: 1 19;
  animation: flow 0.8s linear infinite;
}

.housing { fill: #17727a; stroke: #b5c3cb; stroke-width: 3 }
.failed .housing { fill: #d2382c }
.blades { fill: none; stroke: #fff; stroke-width: 3; stroke-linecap: round }
.turning { animation: turn 1.2s linear infinite }

.floc { opacity: 0.8; animation: tumble 5s linear infinite }
.bubble { fill: #ffffff55; stroke: #fffc; animation: rise 2.4s ease-in infinite }
.sinking { animation: sink 9s linear infinite }
.fish { fill: #e9793c; animation: swim 4s ease-in-out infinite alternate }

@keyframes flow { to { stroke-dashoffset: -20 } }
@keyframes turn { to { transform: rotate(1turn) } }
@keyframes rise { to { transform: translateY(-112px) } }
@keyframes sink { from { opacity: 0 } 20% { opacity: 0.7 } to { transform: translateY(100px) } }
@keyframes swim { to { transform: translateX(-16px) } }
@keyframes tumble {
  from { transform: rotate(0turn) translateX(7px) }
  to { transform: rotate(1turn) translateX(7px) }
}

@media (max-width: 40rem) {
  text { font-size: 25px }
  text.scale { display: none }
}
