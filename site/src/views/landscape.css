.sea { fill: #b9d6d8 }
.land { fill: #dfe3bd; stroke: #f3ecd0; stroke-width: 7 }
.fields { fill: #e9dfa4; stroke: #d2cd98; stroke-width: 2; stroke-linejoin: round }
.waves, .hills, .road, .ferry, .trunk { fill: none; stroke-linecap: round; stroke-linejoin: round }
.waves { stroke: #eef7f4; stroke-width: 2.5 }
.hills { fill: #cbd3a6; stroke: #aab785; stroke-width: 2.5 }
.road { stroke: #c9b88c; stroke-width: 4 }
.ferry { stroke: #7fa3a8; stroke-width: 3; stroke-dasharray: 2 9 }
.trunk { stroke: #9b8a63; stroke-width: 2.5 }
.tree { fill: #b1c48f }
.walls { fill: #fffaf0; stroke: #6b5648; stroke-width: 1.6; stroke-linejoin: round }
.roofs { fill: #c2593f; stroke: #6b5648; stroke-width: 1.6; stroke-linejoin: round }
