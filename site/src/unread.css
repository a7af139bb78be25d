.unread { display: flex; flex-wrap: wrap; gap: 0.5rem 1rem; align-items: center }
.unread p { flex: 1 1 24rem; margin: 0; max-width: none }
