.item { --gap: .7rem; break-inside: avoid; overflow-wrap: anywhere }
.item > header { display: flex; flex-wrap: wrap; align-items: center; gap: .3rem .6rem; margin: 0 }
.item > header h2 { flex: 1 1 14rem }
.item > header .row { flex-wrap: nowrap }
.involves { margin: -.6rem 0 0 }
.verdict { font-size: .85rem; font-weight: 600 }

@media (max-width: 40rem) {
  .item > header .row { flex: 100%; order: -1; justify-content: space-between }
}
