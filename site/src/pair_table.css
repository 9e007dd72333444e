table { display: table; width: 100%; table-layout: fixed; border-collapse: separate; border-spacing: 2px }
tr, tr:hover { border: 0; background: none }
th, td { height: auto; padding: 0; border: 0; border-radius: 6px; text-align: center; vertical-align: middle }
thead th { padding-block: 0.3rem }
th.lit { background: #9fcfc6 }

tbody td { background: #ede5d3 }
tbody td.diagonal { background: radial-gradient(circle, #b5a88c 2px, transparent 3px) }

.square {
  display: grid;
  place-items: center;
  width: 100%;
  min-height: 0;
  aspect-ratio: 1;
  padding: 0;
  border: 1px solid #a89b80;
  border-radius: 6px;
  background: var(--sheet);
  font-size: 0.8rem;
  line-height: 1;
  transition: background-color 0.15s;
}
.square:hover { border-color: var(--ink) }
.square.over { border-color: transparent; background: #1d6068; color: white }
.square.under { border-color: transparent; background: #b5d6d1; color: var(--ink) }
.square.penciled { border: 1px dashed #a89b80; background: var(--sheet); color: #7d8280 }
.square.pierced { box-shadow: 0 0 0 2px #e0762c }
.square.snagged { background: #c22d12; color: white }
