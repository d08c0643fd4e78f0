<style>
text { font-family: Helvetica, Arial, "Liberation Sans", sans-serif; font-size: 13px; fill: #2b2723 }
.title { font-family: Georgia, "Liberation Serif", serif; font-size: 30px }
.heading { font-size: 15px; font-weight: bold }
.remark { fill: #6f665c }
.name { font-weight: bold; text-anchor: middle }
.note { font-size: 11px; font-style: italic; text-anchor: middle; fill: #6f665c }
.number { font-size: 12px; font-weight: bold; text-anchor: middle; fill: #fff }
.turn { font-size: 10px; text-anchor: middle; fill: #7d7468 }
.turn.earlier { font-weight: bold; fill: #2b2723 }
</style>
