.fields { display: grid; grid-template-columns: repeat(2, minmax(0, 1fr)); gap: 1rem 0.8rem; align-content: start }
.field { display: grid; grid-template-columns: minmax(0, 1fr); gap: 0.35rem; align-content: start }
.across { grid-column: 1 / -1 }
