.filters { display: flex; flex-wrap: wrap; gap: .5rem; margin-block: 1rem }
.filters input { flex: 1 1 14rem; width: auto }
.pages { margin-top: 1rem }
