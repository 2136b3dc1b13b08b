/* A long name mustn't push who and when out of sight. */
.value { display: inline-block; min-width: 7rem; white-space: normal; overflow-wrap: anywhere }
