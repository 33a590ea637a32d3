.choice { display: grid; gap: 0.4rem }
.options { display: flex; flex-wrap: wrap; gap: 4px }
