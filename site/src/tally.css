.tally ul { display: grid; gap: .5rem; margin: 0; padding: 0; list-style: none }
.tally li { display: grid; grid-template-columns: minmax(0, 1fr) minmax(3rem, 30%) 1.5rem; gap: .75rem; align-items: center; margin: 0 }
.tally meter { width: 100% }
.tally strong { text-align: end }
