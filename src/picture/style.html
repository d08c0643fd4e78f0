<style>
text { font-family: Helvetica, Arial, "Liberation Sans", sans-serif; font-size: 13px; fill: #2b2723 }
.title { font-family: Georgia, "Liberation Serif", serif; font-size: 30px }
.heading { font-size: 15px; font-weight: bold }
.remark { fill: #6f665c }
.name { font-weight: bold; text-anchor: middle }
.note { font-size: 11px; font-style: italic; text-anchor: middle; fill: #6f665c }
.number { font-size: 12px; font-weight: bold; text-anchor: middle; fill: #fff }
.turn { font-size: 10px; text-anchor: middle; fill: #7d7468 }
.turn.earlier { font-weight: bold; fill: #2b2723 }
.axis { fill: none; stroke: #b9ae9e; stroke-width: 2 }
.link { fill: none; stroke-width: 1.75; opacity: 0.6 }
.link:hover { stroke-width: 4; opacity: 1 }
.badge text { font-size: 10px }
.tie { stroke: #4a433b; stroke-width: 1.5; stroke-linecap: round; stroke-dasharray: 0.1 4 }
.bystander circle { fill: #c4bbad }
.bystander .name, .bystander .note { fill: #9a9083 }
.conflict { fill: #fdf1ec; stroke: #e3b5aa }
.alarm { fill: #b3261e }
.ring { fill: none; stroke: #b3261e; stroke-width: 2 }
.edge { font-weight: bold }
.step text { font-size: 11px; text-anchor: middle }
@media print { svg.storytime { max-width: 100%; height: auto } }
</style>
