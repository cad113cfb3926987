a { font-weight: 600 }
p { margin: 0; overflow-wrap: anywhere }
