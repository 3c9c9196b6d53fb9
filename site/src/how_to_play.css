.welcome { display: grid; gap: 2rem; align-items: center }
@media (min-width: 48rem) { .welcome { grid-template-columns: 1fr 24rem } }

.welcome h1 {
  max-width: 9em;
  padding-bottom: 0.15em;
  background: linear-gradient(#ffe2a8, #ff7a29 65%, #e2490b) text;
  color: transparent;
  font-size: clamp(2.75rem, 7vw, 5rem);
  line-height: 1;
}
.welcome p { max-width: 30rem; font-size: 1.125rem }

.steps {
  display: grid;
  grid-template-columns: repeat(auto-fit, minmax(15rem, 1fr));
  gap: 2rem;
  max-width: none;
  padding: 0;
  list-style: none;
}
.steps li { margin: 0 }
.steps h2 { margin: 1rem 0 0.25rem 1.4rem }
.steps p { margin: 0 0 0 1.4rem }

.quench-lesson { display: grid; gap: 1rem 2rem; align-items: start }
@media (min-width: 48rem) { .quench-lesson { grid-template-columns: 22rem 1fr } }
.quench-lesson figure { margin: 0 }
.quench-lesson figcaption { margin: 0.5rem 0 0 1.4rem }
