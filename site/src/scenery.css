/* The shops are pale, so that the plants stand out in front of them. */
.paint-0 { --wall: #efd3c2; --woodwork: #9db5a5 }
.paint-1 { --wall: #f5e9c9; --woodwork: #cf9f94 }
.paint-2 { --wall: #dbe3d2; --woodwork: #9aabc0 }
.paint-3 { --wall: #e9c9b2; --woodwork: #b5a1b5 }
.paint-4 { --wall: #f1e4d8; --woodwork: #c2ac84 }

.cloud { fill: #fffdf5; opacity: 0.85 }
.chimney { fill: #d8ab97 }
.roof { fill: #aab2b8 }
.wall { fill: var(--wall) }
.gable { stroke: #fffaf0; stroke-width: 5 }
.woodwork { fill: var(--woodwork) }
.window { fill: #cbdde0; stroke: #fffaf0; stroke-width: 3 }
.trade { fill: #fffaf0; font: bold 14px var(--font-type); letter-spacing: 3px }
.awning { stroke: #fffaf0; stroke-width: 20 }
.stripes { stroke: #dba79d; stroke-dasharray: 16 }

.pavement { fill: #d9cfb8 }
.tarmac { fill: #7b7877 }
.far-kerb { stroke: #b3a992; stroke-width: 7; stroke-dasharray: 58 2 }

.string { fill: none; stroke: #7c7262; stroke-width: 2 }
.flag-0 { fill: #d9594c }
.flag-1 { fill: #f0c04f }
.flag-2 { fill: #5b97c4 }
.flag-3 { fill: #fffdf5 }
.flag-4 { fill: #69a877 }
