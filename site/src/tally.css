.tally { display: grid; gap: 2px; margin: 0; }
.tally div { display: flex; justify-content: space-between; }
dt { color: inherit; font: inherit; }
dd { margin: 0; font-variant-numeric: tabular-nums; font-weight: 700; }

.total {
  margin-top: 3px;
  padding-top: 5px;
  border-top: 2px solid #f1e3b8;
  font-weight: 700;
}
