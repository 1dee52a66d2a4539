p { margin: 0 }
h2, p { overflow-wrap: anywhere }
