.track { fill: none; stroke: #b5a573; stroke-width: 20; opacity: 0.6 }
.bar { stroke: #4d3218; stroke-width: 4.5; stroke-linecap: round }
.arms { stroke: #25405a; stroke-width: 4; stroke-linecap: round }
.jersey { fill: #25405a }
.hat { fill: #f2c744; stroke: #a37c12 }
.drum { fill: #7a5029; stroke: #e8d6a8; stroke-width: 4 }
.rope { stroke: #7c5f36; stroke-width: 3; pointer-events: none }
.twist { stroke: #dcc391; stroke-width: 1.6; stroke-dasharray: 3 4 }
