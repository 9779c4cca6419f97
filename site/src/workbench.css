.categories:empty { display: none }
.categories > :global([role=tablist]) { min-width: 0; max-width: 100% }
