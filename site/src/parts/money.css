/* Only an amount that's longer than a whole line is broken, which takes a billion dollars. */
span { display: inline-block; overflow-wrap: anywhere }
