.prompt-editor { width: 34rem }
.prompt-editor textarea { min-height: 6rem; font: 1.125rem/1.35 var(--font-heading) }
