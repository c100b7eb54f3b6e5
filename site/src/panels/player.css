.transport { display: flex; align-items: center; gap: 0.75rem; margin-block: 0.3rem; }
.transport button { flex: none; width: 6rem; }
.transport input { flex: 1; min-width: 0; }
