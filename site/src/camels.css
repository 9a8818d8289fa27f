.coat { fill: url(#coat); stroke: #1a1a1a; stroke-width: 1.5; stroke-linejoin: round }
.near { fill: #333 }
.far { fill: #585858 }
.eye { fill: white }
.rim { fill: #e8e8e8; stroke: #e8e8e8; stroke-width: 7; stroke-linejoin: round }

.shadow { opacity: 0.27 }
.shadow * { fill: black; stroke: none }
