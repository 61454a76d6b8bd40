.who { display: grid; }
.who strong { font: 1.1rem/1.2 var(--font-heading); color: var(--owner); }
.who small, .plans { font-weight: 400; white-space: normal; }
.fortune { font-weight: 600; }
