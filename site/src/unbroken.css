/* Unlike nowrap, this still wraps a name that's longer than a whole line. */
.word { display: inline-block; max-width: 100% }

/* Giving long names lines of their own would make a step taller than the window has room for. */
@media (height < 30rem) {
  .word { display: inline }
}
