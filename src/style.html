<style>
text { font: 12px Helvetica, Arial, sans-serif; fill: #22303c; stroke: none }
path { fill: none; stroke-linejoin: round }
.paper { fill: #fff }
.title { font-size: 22px; font-weight: bold }
.heading { font-weight: bold }
.quiet { fill: #5d6b78 }
.middle { text-anchor: middle }
.end { text-anchor: end }
.grid { stroke: #22303c; stroke-opacity: .09 }
.axis { stroke: #8794a0 }
.supplier { stroke-width: 1.2; stroke-opacity: .5 }
.best { stroke-width: 3.5 }
.unfilled { fill: #edf0f2 }
.leader { stroke-width: .8; stroke-opacity: .6 }
.crossing { fill: #fff; stroke-width: 2 }
.tag { stroke: none; rx: 3px }
.crossover { font-size: 11px; font-weight: bold; fill: #fff }
.overbuy { fill: #ffb81c; fill-opacity: .17 }
.saving { fill: #f5a300; fill-opacity: .8 }
.advice { font-size: 11px; font-weight: bold; fill: #8a5a00 }
</style>
