.item { --gap: .7rem; break-inside: avoid; overflow-wrap: anywhere }
.item > header { display: flex; flex-wrap: wrap; align-items: center; gap: .3rem .6rem; margin: 0 }
.item > header h2 { flex: 1 1 14rem }
.involves { margin: -.6rem 0 0 }
.verdict { font-size: .85rem; font-weight: 600 }
