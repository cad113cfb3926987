.finding { --gap: 0.6rem; align-content: start; justify-content: stretch }
.heading { display: flex; flex-wrap: wrap; align-items: baseline; justify-content: space-between; gap: 0.2rem 0.75rem }
h3 { margin: 0; font-size: 1.1rem; overflow-wrap: anywhere }
p { margin: 0 }
.lookalikes { font-size: 0.88rem }
.unrecorded { white-space: normal }
