.composer {
  display: grid;
  grid-template: "fields picker" auto "buttons picker" 1fr / 1fr 22rem;
  gap: 1.25rem 2rem;
  max-width: none;
}

.fields { grid-area: fields; min-width: 0 }
.composer > :global(.picker) { grid-area: picker }
.composer > footer { grid-area: buttons; align-self: start; justify-content: start }
textarea { min-height: 11rem }

/* On a phone the byline comes before the button, so that it's seen first. */
@media (width < 52rem) {
  .composer { grid-template: "fields" "picker" "buttons" / minmax(0, 1fr) }
}

@media print {
  .composer { display: none }
}
