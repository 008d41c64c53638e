.rack { display: grid; grid-template-columns: repeat(auto-fill, minmax(10rem, 1fr)); gap: 1.25rem; margin: 0; padding: 0; list-style: none; }
li { display: flex; flex-direction: column; margin: 0; }
h3 { margin: .4rem 0 0; font-size: .95rem; }
li p { margin: 0; font-size: .85rem; }
label { display: flex; align-items: center; gap: .5rem; margin: auto 0 0; padding-top: .4rem; font-size: .85rem; }
select { flex: 1; min-width: 0; margin: 0; }

.card-picture { display: block; width: 100%; max-height: 16rem; }
.lit { fill: #ffd9a3; }
.frame { fill: none; stroke: #ffd9a377; stroke-width: .5; stroke-dasharray: 2; }
path { fill: #40352f; fill-rule: evenodd; stroke: #86736a; stroke-width: .5; }

@media print {
  .lit { fill: #fff; }
  .frame { stroke: #000; }
  path { fill: #bbb; stroke: #000; }
}
