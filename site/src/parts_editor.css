.categories:empty { display: none }
.categories > :global([role=tablist]) { min-width: 0; max-width: 100% }
.editor { --gap: 1rem; min-width: 0; max-width: none; margin: 0 0 1rem; padding: 0; border: 0 }
