.worksheet { display: flex; flex-direction: column }

.tools, .tools .row { --gap: 0.3rem }
.tools { column-gap: 0.1rem }
