.names {
  display: grid;
  grid-template-columns: repeat(auto-fit, minmax(min(24rem, 100%), 1fr));
  align-items: start;
  gap: 1.5rem 3rem;
  padding-top: 0.5rem;
}

h2, p { margin: 0 }
form { display: flex; flex-wrap: nowrap }
form input { flex: 1; min-width: 0 }
.own-names { outline: none }
li > div, .own-names .excerpt { flex: 1 }
.example { flex: none; text-align: end }
.trades li { align-items: center }
.trades input { align-self: center; margin: 0 }
