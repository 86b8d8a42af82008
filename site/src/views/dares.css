/* The look would cut a long goal short. */
.list li small { white-space: normal; }
