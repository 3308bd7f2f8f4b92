.whole { grid-column: 1 / -1 }
.hero { overflow: hidden; border-radius: 20px; outline: none; box-shadow: 0 10px 30px -16px #0008 }
