.actor { transition: translate 1.1s ease-in-out }
.figure { scale: 1.1; transition: scale 0.2s }
.figure.left { scale: -1.1 1.1 }

.head, .arm { transition: rotate 0.4s }
.arm path { fill: none; stroke-width: 14; stroke-linecap: round }

.face { translate: 5px 0; transition: translate 0.2s }
.stroke, .nose, .spectacles { fill: none; stroke: #3d2a22; stroke-width: 2.4; stroke-linecap: round }
.nose { stroke: #b9785a }
.spectacles { stroke-width: 1.5 }
.white { fill: #fff; opacity: 0 }
.eyes { animation: blink 4.3s infinite }
.actor-walter .eyes, .actor-june .eyes { animation-duration: 3.7s }
.actor-vera .eyes { animation-duration: 5.9s }

.open-mouth {
  fill: #6d2424;
  transform-box: fill-box;
  transform-origin: 50% 20%;
  animation: chatter 0.42s infinite;
}

.talking .head { animation: nod 0.9s ease-in-out infinite alternate }
.mood-calm.talking .arm.front { rotate: -38deg }

/* Everyone freezes and stares at the audience. */
.mood-startled .face { translate: 0 0 }
.mood-startled .white, .mood-wary .white { opacity: 1 }
.mood-startled .mouth { fill: #6d2424 }
.mood-startled .arm { rotate: -16deg }

.mood-merry .mouth { fill: #fff }
.mood-merry.speaking .arm { rotate: -78deg }
.mood-wary.speaking .arm.front { rotate: -135deg }
.mood-proud.speaking .arm { rotate: -128deg }
.mood-proud .head { rotate: -6deg }
.mood-wistful .head { rotate: 9deg }
.mood-wistful.speaking .arm { rotate: 52deg }
.mood-fierce.speaking .arm.front { rotate: -84deg }

@keyframes blink { 0%, 94%, 100% { scale: 1 1 } 97% { scale: 1 0.1 } }
@keyframes nod { to { transform: rotate(4deg) translateY(-2px) } }
@keyframes chatter { 0%, 100% { scale: 1 0.25 } 25% { scale: 0.9 1 } 50% { scale: 1.1 0.35 } 75% { scale: 0.75 0.8 } }
