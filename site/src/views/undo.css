/* The line keeps its room while it's empty, so that nothing moves when it appears. */
#undone { min-height: 1.1rem; margin-top: -0.35rem; line-height: 1.1rem; text-align: center; }
