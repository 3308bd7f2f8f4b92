.guide { display: grid; grid-template-columns: minmax(0, 8fr) minmax(0, 5fr); gap: 1.25rem }
.hero { grid-column: 1 / -1; overflow: hidden; outline: none; border-radius: 20px; box-shadow: 0 10px 30px -16px #0008 }

@media (max-width: 62rem) {
  .guide { grid-template-columns: minmax(0, 1fr) }
}
