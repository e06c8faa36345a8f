/* The line keeps its room while it's empty, so that nothing moves when it appears. */
#undone { min-height: 1.1rem; line-height: 1.1rem; text-align: center; }
