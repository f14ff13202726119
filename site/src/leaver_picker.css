.choice { display: flex; align-items: center }
.choice > .row { flex: 1; flex-wrap: nowrap }
.choice small { display: block }
