.share { display: inline-grid; grid-template-columns: 6rem 2.75rem; align-items: center }
.share progress { width: 100% }
