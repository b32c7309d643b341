.picture {
  display: block;
  width: calc(100% + 2.3rem);
  max-width: none;
  margin: -1rem -1.15rem 0;
  border-radius: 14px 14px 0 0;
}

.picture-visit { background: #c9785a }
.picture-introduction { background: linear-gradient(#35325e, #7a5a7e) }
.picture-trip { background: linear-gradient(#f0a27c, #fbe0a6 70%) }
.picture-wedding { background: linear-gradient(#bfe0ea, #fdf0dc) }
.picture-birthday { background: #2f6d72 }
.picture-funeral { background: linear-gradient(#aab4c2, #e6e4de 70%) }

.window { fill: #2d3156; stroke: #f6e3c4; stroke-width: 3 }
.moon, .bulb { fill: #ffe29a }
.bulb { stroke: #ffe29a44; stroke-width: 7 }
.lamplight { fill: #ffdf9a55 }
.lamp { fill: #2f5d62 }
.string { fill: none; stroke: #1f1d3a; stroke-width: 1.5 }
.sun { fill: #fff4cf }
.far-hills { fill: #a1809b }
.lake { fill: #7fb0b8 }
.arch { fill: none; stroke: #6f9a62; stroke-width: 13 }
.blossom { fill: none; stroke: #fbd3dc; stroke-width: 10; stroke-linecap: round; stroke-dasharray: 0 19 }
.lawn { fill: #a3b0a0 }
.cypress { fill: #5d7268 }
.ledge { fill: #7a4e34 }
.picture-wedding .ledge { fill: #e3b9b4 }
.picture-funeral .ledge { fill: #8a8d8c }
.picture-trip .ledge { fill: #6f8f55 }
.cup, .lily { fill: #fff6e2 }

.laugher { transform-origin: 0 480px; animation: laugh 0.34s 8 alternate ease-in-out }
@keyframes laugh { to { transform: translateY(22px) rotate(3deg) } }

.in-full { display: grid; gap: 0.2rem; padding: 0.7rem 0.85rem; border-radius: 10px }
.in-full h3 { display: flex; justify-content: space-between }
.eulogy { background: #eceeef }
.new-joke { background: #fdefc8 }
.new-joke h3 span { color: var(--primary) }
.total { text-align: end }
.title { font: italic 600 1.5rem/1.2 var(--font-heading) }
.story { font: 1.1rem/1.3 var(--font-heading) }
footer { align-items: center; justify-content: space-between }
