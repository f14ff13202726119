.departures { padding: 0; list-style: none }
.departures li {
  display: flex;
  flex-wrap: wrap;
  justify-content: space-between;
  gap: 0.125rem 1rem;
  margin: 0.375rem 0 0;
}
.departures a { font-weight: 600 }
