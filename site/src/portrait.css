.portrait {
  --ink: #3a2118;
  grid-area: portrait;
  align-self: end;
  width: 100%;
  height: auto;
  fill: none;
  stroke: var(--ink);
  stroke-width: 1.6;
  stroke-linecap: round;
  stroke-linejoin: round;
}

.rabbit { --fur: #fff; --coat: #5aa9e6 }
.cat { --fur: #f7a44c; --coat: #2a9d8f }
.frog { --fur: #8fd16a; --coat: #ffd95e }
.pig { --fur: #ffc2cf; --coat: #8d77d9 }
.owl { --fur: #a79ad6; --coat: #e76f51 }
.bear { --fur: #b57a4a; --coat: #e8477f }

.fur { fill: var(--fur) }
.coat { fill: var(--coat) }
.rosy { fill: #f2648f }
.lens { fill: #fff }
.beak { fill: var(--gold) }
.sweat { fill: #8fdcff }
.pink { fill: #ff9db4; stroke: none }
.cream { fill: #ffedd0; stroke: none }
.ink { fill: var(--ink); stroke: none }

/* Only an outline is left of someone who has gone. */
.gone { --fur: var(--night); --coat: var(--night); stroke: #8fb0b2; stroke-dasharray: 2 4 }
.gone .pink, .gone .cream { fill: none }

.head { transform-origin: 32px 56px }

@media (prefers-reduced-motion: no-preference) {
  .fretting .head { animation: fidget 0.22s ease-in-out infinite alternate }
  .served .head { animation: cheer 0.25s ease-out 6 alternate }
}

@keyframes fidget { from { rotate: -5deg } to { rotate: 5deg } }
@keyframes cheer { to { translate: 0 -4px } }
