.sun { fill: #fff0c4 }
.halo { opacity: 0.3 }
.gloom { fill: #38485a }
.far-cloud { fill: #59687b; opacity: 0.75 }
.near-cloud { fill: #323e50 }
.far-sea { fill: #4d7f90 }
.far-hill { fill: #6f8a82 }
.skerry { fill: #46535c }
.tower, .house { fill: #f1e9d8 }
.tower-band, .gable { fill: #b5624a }
.slate .gable { fill: #586674 }
.lamp { fill: #ffcb57 }
.turf { fill: #68814d }
.sea-wall { fill: #8a887f }
.chimney { fill: #57514a }
.door { fill: #31506b }

@media (prefers-reduced-motion: no-preference) {
  .gloom, .beam, .clouds { transition: opacity 1.2s, translate 1.2s }
}
