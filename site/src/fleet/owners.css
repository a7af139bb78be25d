.owners { max-width: 40rem }

/* A long name wraps, so that its button stays in sight on a phone. */
.name { display: block; white-space: normal; overflow-wrap: anywhere }
