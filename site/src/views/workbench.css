/* A reason may have to be drawn outside the panel. */
.panel { overflow: visible }
.sheet { position: relative }

.tools { display: flex; flex-wrap: wrap; align-items: center; gap: 0.4rem; width: 100% }
.pair { display: flex; align-items: center }
.sizes { gap: 0.6rem; margin-right: auto }

select { width: auto; height: 1.75rem; min-height: 0; padding-block: 0; font-size: 0.82rem }

.inspector { display: flex; flex-wrap: wrap; align-items: center; gap: 0.4rem; min-height: 3.25rem; padding: 0.5rem 1rem; outline-offset: -4px }
.inspector :global(#selected) { margin-right: auto }
