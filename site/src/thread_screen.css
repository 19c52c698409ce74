/* The aside follows the first post on a phone, and stands beside all of them where there's room. */
@media (width >= 52rem) {
  .thread { grid-template-rows: auto 1fr }
  .thread > aside { position: sticky; top: var(--below-bar, 4.5rem); grid-row: span 2 }
}
