.card { align-self: start }
.warning { font-size: 0.92rem }
