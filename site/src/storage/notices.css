.unread, .unkept { display: flex; flex-wrap: wrap; gap: 0.5rem 1rem; align-items: center }
.unread p, .unkept p { flex: 1 1 24rem; margin: 0; max-width: none }

/* It stays in sight below the bar, however far down the change was made. */
.unkept { position: sticky; top: 3.5rem; z-index: 5 }
