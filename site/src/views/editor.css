.fields { grid-template-columns: minmax(0, 3fr) minmax(0, 2fr) }
.on-shelf { display: flex; align-items: center; justify-content: space-between; font-weight: 500 }
