.street {
  --drive: 1.5s cubic-bezier(0.5, 0, 0.25, 1);
  display: block;
  width: 100%;
  height: min(var(--street-height, clamp(170px, 25vh, 18rem)), 100vw * 26 / 90);
  background: linear-gradient(var(--sky-top), var(--sky-bottom) 80%);
  font-family: var(--font-heading);
  font-weight: 800;
  user-select: none;
}

.sky-dawn { --sky-top: #f39b6d; --sky-bottom: #ffe9b3; --towers: #d99679; --sun: #fff4cf }
.sky-clear { --sky-top: #6dbbe3; --sky-bottom: #e4f4f0; --towers: #9cc3d6; --sun: #fffbe0 }
.sky-haze { --sky-top: #d3b98f; --sky-bottom: #f1e4c6; --towers: #cdb691; --sun: #fbf3df }
.sky-rain { --sky-top: #56677a; --sky-bottom: #b4c1c6; --towers: #7c8c9a; --sun: transparent }

.sun { fill: var(--sun) }
.tower { fill: var(--towers) }
.shop-sign { font-size: 12px; fill: #fff8e6 }
.billboard { font-size: 24px; fill: #fff8e6 }
.stop-sign { font-size: 18px; fill: var(--ink) }
.slogan { font-size: 17px; font-style: italic; letter-spacing: 1px; fill: #a82a1c }
.protest { font-size: 30px; fill: var(--bad); stroke: #fff; stroke-width: 8px; paint-order: stroke; stroke-linejoin: round }
.tether { stroke: var(--yellow); stroke-width: 5; stroke-linecap: round }

.sliding, .wheel { transition: transform var(--drive) }
.passenger { transition: transform 0.6s; animation: appear 0.4s 1.1s backwards }
.coachwork { animation: idle 0.35s infinite alternate }
.waving { transform-origin: 28px -102px; animation: wave 1.1s ease-in-out infinite alternate }

.call { animation: appear 0.3s 1.1s backwards }
.call path { fill: var(--sheet); stroke: var(--ink); stroke-width: 2 }
.call text { font-size: 17px; fill: var(--ink) }

.rain { stroke: #eef6fb; stroke-opacity: 0.5; stroke-dasharray: 14 46; animation: pour 0.25s linear infinite }

@keyframes appear { from { opacity: 0 } }
@keyframes idle { to { transform: translateY(0.8px) } }
@keyframes wave { to { transform: rotate(9deg) } }

/* The rain slides along its own slant by one dash and gap, so that the loop has no seam. */
@keyframes pour { to { transform: translate(-8.1px, 59.4px) } }
