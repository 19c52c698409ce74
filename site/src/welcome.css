.welcome {
  display: grid;
  grid-template-columns: repeat(auto-fit, minmax(min(20rem, 100%), 1fr));
  gap: 2rem 3rem;
  place-content: center;
  align-items: center;
  max-width: 62rem;
  min-height: 100dvh;
  margin-inline: auto;
  padding: 2rem 1.25rem;
}

h1 { font-size: clamp(2rem, 5vw, 3rem); line-height: 1.05 }
.lead { font-size: 1.1rem; line-height: 1.55 }
figure { --gap: 0.6rem; margin: 0 }
.byline { display: block; font-size: 1.1rem }
