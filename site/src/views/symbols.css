.symbol { display: inline-block; flex: none; width: 1em; height: 1em; vertical-align: -.12em }
.ladder { fill: none; stroke: currentColor; stroke-width: 2; stroke-linecap: round }
