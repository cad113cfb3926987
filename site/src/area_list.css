.card { align-self: start }
.warning { font-size: 0.92rem }
.unplaced { --gap: 0.5rem; margin-top: 1rem }
