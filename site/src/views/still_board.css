/* A scroll bar that came in the middle of a drag would narrow the board. */
:global(html) { overflow-y: scroll }

.strut { position: absolute; top: 0; width: 1px; visibility: hidden }

/* This is style.css's width for one column. A verdict that grows there lies over the park. */
@media (max-width: 60rem) {
  #summary { height: var(--held, auto); z-index: 1 }
  #summary > :global(*) { min-height: 100% }
}
