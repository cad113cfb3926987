details { padding: 0; border: 0 }
ul { max-height: 28rem; margin: 0; padding: 0; overflow-y: auto; list-style: none }
li { display: grid; grid-template-columns: 4.4rem minmax(0, 1fr) auto; gap: 0.5rem; align-items: center; padding-block: 0.55rem; border-top: 1px solid var(--border); font-size: 0.92rem }
b { font-weight: 600 }
