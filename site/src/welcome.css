.welcome { display: grid; min-height: 100dvh; max-width: none; margin: 0; padding: 0 }
.pitch { display: grid; grid-template-rows: 1fr auto; background: var(--sea); color: white }
.pitch .stack { align-self: center; max-width: 38rem; padding: clamp(1.5rem, 5vw, 4rem) }
.pitch h1 { font-size: clamp(2rem, 4.5vw, 3.25rem); line-height: 1.05 }
.pitch p { color: #cfe3f5; font-size: 1.1rem }
.way-in { display: grid; place-items: center; padding: 1.5rem }

@media (width >= 56rem) {
  .welcome { grid-template-columns: 4fr 3fr }
}

svg { display: block; width: 100% }
.gate { fill: #e8823c }
.ribs { stroke: #b85d1f; stroke-width: 2 }
.pier { fill: #dbe7f1 }
.swell { fill: #2f7ab5 }
.sea { fill: #5b9bd0 }
