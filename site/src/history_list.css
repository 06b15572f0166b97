ol { display: grid; gap: 1.4rem; max-width: 46rem; margin-top: 1rem; padding: 0; list-style: none }
li { display: grid; grid-template-columns: auto minmax(0, 1fr); gap: 0.8rem; --wording-size: 1.05rem }
div { display: grid; gap: 0.2rem }
p { margin: 0 }
button { justify-self: start; margin-top: 0.3rem }
