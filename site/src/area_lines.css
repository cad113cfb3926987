li > div { display: flex; flex-wrap: wrap; align-items: baseline; gap: 0 1rem }
a { flex: 0 1 14rem; font-weight: 600 }
p { flex: 1 1 20rem; margin: 0; overflow-wrap: anywhere }
