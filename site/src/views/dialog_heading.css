header { display: flex; flex-wrap: nowrap; gap: 1rem; align-items: start; justify-content: space-between; }
header.is-brief { align-items: center; }
h2, p { margin: 0; }
