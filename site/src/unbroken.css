/* Unlike nowrap, this still wraps a name that's longer than a whole line. */
.word { display: inline-block; max-width: 100% }
