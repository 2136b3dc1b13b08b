.marks, .no-area { display: inline-block; white-space: normal }
