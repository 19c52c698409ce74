form { max-width: none }
form :global(input[name=days]) { max-width: 6rem }
.complaint { display: grid; gap: 0.35rem; align-content: start; overflow-wrap: anywhere }
.complaint > * { margin: 0 }
.words { white-space: pre-wrap }
