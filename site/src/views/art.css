.dragon { display: block; width: 100%; overflow: visible }
.jaw { transform-origin: 135px 95px }
.arm { transform-origin: 166px 166px }
.head { transform-origin: 150px 100px }
.stalactites { position: absolute; z-index: -1; inset: 0; width: 100%; height: 55% }

@media (prefers-reduced-motion: no-preference) {
  .speaking .jaw { animation: speak 220ms ease-out }
  .speaking .arm { animation: toss 220ms ease-out }
  .speaking .head { animation: nod 220ms ease-out }
}

@keyframes speak { 35% { rotate: -13deg } }
@keyframes toss { 35% { rotate: 12deg } }
@keyframes nod { 35% { rotate: 2deg } }
