.toolbar { display: flex; flex-wrap: wrap; align-items: center; gap: .4rem .75rem; }
input { width: 5.5rem; }
.history { display: flex; margin-right: auto; }
