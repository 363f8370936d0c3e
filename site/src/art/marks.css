.edge { fill: #fff; stroke: #fff; stroke-width: 4; stroke-linejoin: round }
.blocked { fill: #ffffffa0; stroke: #c92a6c; stroke-width: 1.8; stroke-dasharray: 3 2.5 }
.pointer { fill: none; stroke: #2f9e4a; stroke-width: 5; stroke-linecap: round; stroke-dasharray: 11 }
