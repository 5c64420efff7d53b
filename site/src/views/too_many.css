p { margin: 0 }
