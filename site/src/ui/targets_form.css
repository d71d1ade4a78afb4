.ratio { display: grid; grid-template-columns: 1fr 7rem; align-items: center; }
.ratio input { min-width: 0; text-align: end; }
.ratio .input { grid-column: 2; padding-inline-end: 0.6rem; white-space: nowrap; }
.ratio small { grid-column: 1 / -1; }
