.results { display: grid; align-content: center; gap: 1.25rem; text-align: center }
.results > p { margin: 0 }
hgroup { outline: none }
h2 { font-size: 3rem; font-weight: 500; line-height: 1 }

.sampler {
  display: grid;
  grid-template-columns: repeat(3, minmax(0, 20rem));
  justify-content: center;
  gap: 1rem 1.5rem;
  margin: 0;
  padding: 0;
  list-style: none;
}

li { margin: 0 }
.thumbnail { display: block; width: 100%; max-height: max(8rem, 22vh); aspect-ratio: 16 / 10 }
li a { display: block; color: inherit; text-decoration: none; transition: scale 0.15s }
li a:hover { scale: 1.03 }
h3 { margin: 0.4rem 0 0; font-size: 1rem; font-weight: 500 }
li p { display: flex; justify-content: center; gap: 0.75rem; margin: 0; font-size: 0.875rem }
.mark { display: inline-flex; align-items: center; gap: 0.15rem }

@media (max-width: 40rem) {
  .sampler { grid-template-columns: repeat(2, minmax(0, 1fr)); gap: 0.75rem }
  .results { gap: 0.75rem }
}
