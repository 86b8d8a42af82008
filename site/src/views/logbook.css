header { display: flex; align-items: center; justify-content: space-between; }
h2 { margin: 0; outline: none; }
p.note { margin: 0.8em 0; }
small { display: block; color: #ffd9a8; }
