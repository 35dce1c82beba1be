.own-interest { justify-content: end }
.own-interest p { flex: 1 1 16rem; max-width: none; margin: 0 }
