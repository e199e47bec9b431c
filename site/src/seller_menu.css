.holder { display: inline-flex; align-items: center; gap: .4rem; min-width: 0 }
.holder :global(.avatar) { width: 1.5rem; height: 1.5rem; font-size: .65rem }
.name { overflow: hidden; text-overflow: ellipsis; white-space: nowrap }
.holder-menu { max-width: 100%; margin-inline: -.35rem; padding-inline: .35rem }
