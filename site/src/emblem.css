svg { flex: none; width: 1.2em; height: 1.2em }
path { fill: #fff }
.birth { fill: #3d8f57 }
.wedding { fill: #c9517a }
.emigration { fill: #2f6fb0 }
.death { fill: #5b5266 }
