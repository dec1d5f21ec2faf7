.player { display: flex; align-items: center; gap: 4px }
.player button { flex: none }
.player .primary { width: 7.2rem }
.player input { flex: 1; min-width: 0 }
