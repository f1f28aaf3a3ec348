a { font: 1.125rem/1.3 var(--font-heading); overflow-wrap: anywhere }
li > form { flex: 1 }
ul:empty { display: none }
