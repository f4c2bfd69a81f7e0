/* They stick to the top, so that they're in sight however far the page has scrolled. */
#booking, #refusal { position: sticky; top: 0; z-index: 9; display: grid; gap: 4px; padding-block: 10px; box-shadow: 0 4px 16px black; }
.heading { display: flex; align-items: center; justify-content: space-between; gap: 8px; }
#booking h2, #refusal h2 { display: flex; align-items: center; gap: 6px; font-size: 14px; }
#booking h2 :global(svg) { color: var(--primary-text); }
small { display: block; font-size: 12px; }
ul { display: flex; flex-wrap: wrap; gap: 0 14px; max-height: calc(25vh - 76px); min-height: 1lh; margin: 0; padding: 0; overflow-y: auto; font-size: 13px; list-style: none; }
li { margin: 0; }

#refusal { border-color: var(--alarm); font-size: 13px; }
#refusal h2 { color: var(--alarm); }
